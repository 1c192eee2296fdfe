// The text that the command prints.
import unicode
import ./profile { Length, Profile, Stretch }

// A heading, and a row for each stretch of lengths that has the same protection.
pub fn protection_table(profile: Profile, longest: Length) -> Text {
  polynomial = profile.itself.polynomial
  heading: List<Text> = ["message bits", "always caught", "unknown", "unnoticed", "example"]
  rows = [heading] + profile.stretches(longest).map(stretch => stretch_row(stretch))
  "{polynomial.name()}  {polynomial.formula()}\n{unicode.format_table(rows, [])}"
}

fn stretch_row(stretch: Stretch) -> List<Text> {
  example = stretch.example
  [
    range_text(stretch.first, stretch.last),
    "{stretch.caught}",
    range_text(stretch.caught + 1, example.flips() - 1),
    "{example.flips()}",
    example.positions.map(position => "{position}").join(" "),
  ]
}

// An empty range is a dash, so that every row has all of its columns.
fn range_text(first: Int, last: Int) -> Text {
  if first > last { "-" } else if first == last { "{first}" } else { "{first}-{last}" }
}
