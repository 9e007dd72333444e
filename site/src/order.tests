import ./samples { even_lily, pair }

test "joining two chains puts all of one over all of the other" {
  var order = Order()
  expect order.add(pair("AB")) and order.add(pair("CD"))
  expect not order.settles(pair("AD"))
  expect order.add(pair("BC"))
  expect order.has(pair("AD")) and not order.has(pair("DA"))
  expect not order.add(pair("DA")) and not order.add(pair("EE"))
  expect order.open_pairs(even_lily(1)).size == 9
}
