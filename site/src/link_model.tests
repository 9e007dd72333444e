// Opens links and plays at random in three tabs, and compares each with a plain model of README.md.
import random { Rng }
import test_tabs { BrowserTab, css, open_tab }

import ./sample_links { address_in, asks, copied_link }

with test_tabs

// On the first lily, none of these refuses another or pencils it in. The strike fills no pair.
const targets: List<Text> = ["#square-8-9", "#square-3-2", "#layer-0-4"]

// A table is the targets that have been pressed.
type Table = Set<Text>

data Visit {
  tab: BrowserTab,
  is_at_another_lily: Bool = false,
  question: Table? = none,
  past: List<Table> = [],
}

data Model { saved: Table = Set(), visits: List<Visit> }

type Step =
  | linked_to_blank
  | linked_to_same
  | asked
  | kept
  | used
  | moved
  | undid
  | reloaded
  | changed_lily

fn toggle_target(tab: BrowserTab, target: Str) {
  tab.click(css(".pin", text: "4"))
  tab.click(css(target))
}

fn shown(tab: BrowserTab) -> Table {
  tab.click(css(".pin", text: "4"))
  Set.of(targets.filter(target => tab.count(css("{target}:is(.over, .struck)")) == 1))
}

fn link_to(table: Table, name: Str) -> Text {
  friend = open_tab("/", browser: name)
  for target in table { toggle_target(friend, target) }
  link = address_in(copied_link(friend))
  friend.close()
  link
}

fn Model.save(edit self, by: Size, table: Table) {
  @saved = table
  for at in 0..@visits.size {
    @visits[at].question = none
    if at != by { @visits[at].past = [] }
  }
}

fn Model.make_move(edit self, by: Size, table: Table) {
  @visits[by].past.push(@saved)
  @save(by, table)
}

fn Model.open_link(edit self, at: Size, link: Str, table: Table) -> Step {
  tab = @visits[at].tab
  tab.visit(link)
  @visits[at] = Visit { tab }
  if @saved.is_empty() {
    @save(at, table)
    return :linked_to_blank
  }

  if @saved == table { return :linked_to_same }
  @visits[at].question = table
  :asked
}

fn Model.step_at_random(edit self, links: [(Text, Table)], edit rng: Rng) -> Step {
  at = rng.below(@visits.size)
  Visit { tab, is_at_another_lily, question, past } = copy @visits[at]
  match rng.below(14) {
    roll if roll == 0 or is_at_another_lily => {
      tab.click(if is_at_another_lily { "Previous lily" } else { "Next lily" })
      @visits[at] = Visit { tab, is_at_another_lily: not is_at_another_lily }
      :changed_lily
    }
    1 => {
      tab.reload()
      @visits[at] = Visit { tab }
      :reloaded
    }
    2..=3 => {
      target = targets[rng.below(targets.size)]
      toggle_target(tab, target)
      @make_move(at, Set.of(targets.filter(it => @saved.has(it) != (it == target))))
      :moved
    }
    4..=7 if past is [.., earlier] => {
      tab.click("Undo")
      _ = @visits[at].past.pop()
      @save(at, earlier)
      :undid
    }
    4..=6 if question is not none => {
      tab.click("Keep mine")
      @visits[at].question = none
      :kept
    }
    7..=10 if question is some(table) => {
      tab.click("Use the link’s")
      @make_move(at, table)
      :used
    }
    else => {
      (link, table) = links[rng.below(links.size)]
      @open_link(at, link, table)
    }
  }
}

test "no link changes a table that you've written on until you choose that" {
  set_time_limit(12m)
  tables = [targets[..1], targets[1..], targets[2..]].map(it => Set.of(it))
  links = List.filled_by(tables.size, at => (link_to(tables[at], "friend {at}"), tables[at]))
  var rng = random.new(1), tried = Set<Step>()
  var model = Model { visits: List.filled_by(3, _ => Visit { tab: open_tab("/") }) }
  for _ in 0..70 {
    _ = tried.add(model.step_at_random(links, edit rng))
    for visit in model.visits {
      if not visit.is_at_another_lily { expect shown(visit.tab) == model.saved }
      expect asks(visit.tab) == (visit.question is not none)
      expect visit.tab.is_disabled("Undo") == visit.past.is_empty()
    }
  }

  expect Step.all.filter(step => not tried.has(step)) == []
}
