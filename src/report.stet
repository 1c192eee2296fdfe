// The text that the command prints.
import unicode
import ./polynomial { Polynomial }
import ./profile { Length, Profile, Stretch }
import ./ranking { Cover, Place }
import ./traffic { Messages }

// A heading, and a row for each stretch of lengths that has the same protection.
pub fn protection_table(profile: Profile, longest: Length) -> Text {
  polynomial = profile.itself.polynomial
  heading: List<Text> = ["message bits", "always caught", "unknown", "unnoticed", "example"]
  rows = [heading] + profile.stretches(longest).map(stretch => stretch_row(stretch))
  "{polynomial.name()}  {polynomial.formula()}\n{unicode.format_table(rows, [])}"
}

fn stretch_row(stretch: Stretch) -> List<Text> {
  example = stretch.example
  [
    range_text(stretch.first, stretch.last),
    "{stretch.caught}",
    range_text(stretch.caught + 1, example.flips() - 1),
    "{example.flips()}",
    example.positions.map(position => "{position}").join(" "),
  ]
}

// A row for each candidate, with the flips that it always catches at each length of the traffic.
pub fn ranking_table(candidates: [Polynomial], covers: [List<Cover>], traffic: [Messages]) -> Text {
  heading: List<Text> = ["rank", "polynomial"]
  var rows: List<List<Text>> = [
    heading + traffic.map(messages => messages.length.with_noun("bit", "bits")),
  ]
  for place in ranking.rank(covers) {
    labels: List<Text> = [rank_text(place), candidates[place.candidate].name()]
    rows.push(labels + covers[place.candidate].map(cover => cover_text(cover)))
  }

  "Ranking, with the flips always caught at each length\n{unicode.format_table(rows, [])}"
}

fn rank_text(place: Place) -> Text {
  if place.best == place.worst { return "{place.rank}" }
  "{place.rank} (could be {range_text(place.best, place.worst)})"
}

fn cover_text(cover: Cover) -> Text {
  if cover.caught == cover.at_best { "{cover.caught}" } else { "at least {cover.caught}" }
}

// An empty range is a dash, so that every row has all of its columns.
fn range_text(first: Int, last: Int) -> Text {
  if first > last { "-" } else if first == last { "{first}" } else { "{first}-{last}" }
}
