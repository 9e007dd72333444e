// The pinholes speak only of colors, so a lily can't be solved if its paper is the wrong one.
import ./lily { Color }

const style_sheet: Str = embed "../style.css"

// The red, green and blue that the style sheet gives this paper.
fn paper_of(color: Color) -> List<Int> {
  rule = style_sheet.cut_text(".paper-{color.name} \{ --paper: #").1 else panic("no such rule")
  [0, 2, 4].map(at => rule[at..at + 2].parse_digits(16) else panic("not a color"))
}

// As CSS defines these names.
fn pure_color(color: Color) -> List<Int> {
  match color {
    :pink => [255, 192, 203]
    :white => [255, 255, 255]
    :gold => [255, 215, 0]
  }
}

fn distance(a: [Int], b: [Int]) -> Int { [0, 1, 2].sum(at => (a[at] - b[at]).abs()) }

test "each paper is close to the color that it's called, and closer than to the others" {
  color = each(Color.all)
  expect distance(paper_of(color), pure_color(color)) <= 100
  expect Color.all.min_by(other => distance(paper_of(color), pure_color(other))) == color
}
