import unicode
import ./example { Example }
import ./kind { Kind, Step }
import ./polynomial { Width }
import ./profile { Finding }
import ./samples { ccitt, drawn }
import ./survey { survey }
import ./workspace { Workspace }

fn protection_table(profile: Profile, longest: Length) -> Text {
  var text = ""
  add_protection_table(edit text, profile, longest)
  text
}

test "flip counts that weren't examined are marked unknown" {
  cut_short = Profile {
    findings: [Finding { cleared: 900 }, Finding { cleared: 500 }, Finding { cleared: 499 }],
    itself: Example.from_powers(ccitt, [0, 5, 12, 16]),
  }

  expect protection_table(cut_short, 900) == """
    16:0x1021  x^16+x^12+x^5+1
    message bits  always caught  unknown  unnoticed  example
    1-499         3              -        4          0 4 11 16
    500           2              3        4          0 4 11 16
    501-900       1              2-3      4          0 4 11 16

    """
}

fn range_text(first: Int, last: Int) -> Text {
  if first > last { "-" } else if first == last { "{first}" } else { "{first}-{last}" }
}

fn rank_text(place: Place) -> Text {
  if place.best == place.worst { return "{place.rank}" }
  "{place.rank} (could be {place.best}-{place.worst})"
}

fn cover_text(cover: Cover) -> Text {
  if cover.caught == cover.at_best { "{cover.caught}" } else { "at least {cover.caught}" }
}

// The plain versions make a text of each cell, and leave the layout to the library.
fn plain_rows(profile: Profile, longest: Length) -> Text {
  heading: List<Text> = ["message bits", "always caught", "unknown", "unnoticed", "example"]
  var rows: List<List<Text>> = [heading]
  for stretch in profile.stretches(longest) {
    example = stretch.example
    rows.push([
      range_text(stretch.first, stretch.last),
      "{stretch.caught}",
      range_text(stretch.caught + 1, example.flips() - 1),
      "{example.flips()}",
      example.positions.map(position => "{position}").join(" "),
    ])
  }

  unicode.format_table(rows, [])
}

fn plain_ranking(candidates: [Polynomial], field: Field, traffic: [Messages], top: Size) -> Text {
  kinds = field.kinds()
  places = ranking.rank(traffic, kinds, field.kind_of)
  heading: List<Text> = ["rank", "polynomial"]
  var rows: List<List<Text>> = [heading + traffic.map(it => it.length.with_noun("bit", "bits"))]
  order = ranking.order(places, field.kind_of)
  var running = List<Text>()
  for i, number in order {
    kind = field.kind_of[number]
    labels: List<Text> = [rank_text(places[kind]), candidates[number].name()]
    cells = traffic.map(it => cover_text(kinds[kind].at(it.length)))
    if i < top {
      rows.push(labels + cells)
    } else if cells.any(cell => cell.starts_with("at least")) and places[kind].best <= top {
      running.push(candidates[number].name())
    }
  }

  "Ranking, with the flips always caught at each length\n{unicode.format_table(rows, [])}"
    + plain_rest(order.map(number => places[field.kind_of[number]].rank), top)
    + plain_running(running)
}

fn plain_running(names: [Text]) -> Text {
  if names.is_empty() { return "" }
  named = if names.size > 3 { "{names[..3].join(" ")} ..." } else { names.join(" ") }
  "unknowns leave {names.size.with_commas()} of them in the running: {named}\n"
}

fn plain_rest(ranks: [Int], top: Size) -> Text {
  if top >= ranks.size { return "" }
  more = "and {(ranks.size - top).with_commas()} more"
  tied = ranks[top..].count(rank => rank == ranks[top - 1])
  if tied == 0 { return "{more}\n" }
  "{more}, {tied.with_commas()} of them tied at rank {ranks[top - 1]}\n"
}

test "a table is laid out as the library would" (width: Width, seed: u64, longest: Length) {
  var workspace = Workspace.new(Int(seed % 20_000))
  found = survey(drawn(width.ceil_div(2), seed), longest, edit workspace)
  expect protection_table(found, longest).cut('\n').1 == plain_rows(found, longest)
}

test "the longest lengths widen their column" {
  cleared = profile.max_length - 2
  wide = Profile {
    findings: [Finding { cleared }, Finding { cleared }, Finding { cleared: each(1, cleared - 5) }],
    itself: Example.from_powers(ccitt, [0, 5, 12, 16]),
  }

  expect protection_table(wide, cleared + 2).cut('\n').1 == plain_rows(wide, cleared + 2)
}

fn step(first: Length, caught: u8, unknown: u8) -> Step {
  Step { first, cover: Cover { caught: caught % 12, at_best: caught % 12 + unknown % 2 } }
}

fn expect_plain_ranking(entries: [(Width, [u8; 4])], traffic: [Messages], top: Size) {
  var field = Field.new(), printed = ""
  longer = max(traffic[0].length, traffic[1].length)
  for (_, [a, b, c, d]) in entries {
    field.add(Kind { steps: [step(1, a, b), step(longer, c, d)] })
  }

  candidates = entries.map(((width, _)) => drawn(width, 1))
  shown = Shortlist.by_flips(field, traffic, top)
  print_by_flips(candidates, field, traffic, shown, lines => printed.add("{lines}\n"))
  expect printed == plain_ranking(candidates, field, traffic, top)
}

test "a ranking is laid out as the library would" (
  entries: List<(Width, [u8; 4])>,
  traffic: [Messages; 2],
) {
  expect_plain_ranking(entries, traffic, entries.size)
}

test "so is one that's printed in pieces" {
  entries = List<(Width, [u8; 4])>.filled_by(1000, i => (1 + i % 64, [u8(i % 7), 0, 3, u8(i % 2)]))
  traffic = [Messages { length: 1, share: 1 }, Messages { length: 9, share: 2 }]
  expect_plain_ranking(entries, traffic, each(700, 1000))
}

test "so is one with a repeated length" (entries: List<(Width, [u8; 4])>, traffic: [Messages; 2]) {
  expect_plain_ranking(entries, [traffic[0], traffic[1], traffic[0]], entries.size)
}

test "a cut ranking is only as wide as its own rows, and tells of those in the running" (
  entries: List<(Width, [u8; 4])>,
  traffic: [Messages; 2],
  seed: u8,
) {
  expect_plain_ranking(entries, traffic, 1 + Int(seed) % (entries.size + 1))
}

test "the counts of the rest have commas, and the rank has none" {
  var printed = ""
  shown = Shortlist {
    places: [],
    kind_of: [],
    rows: [],
    more: 31_922,
    tied: 1841,
    last_rank: 1234,
    running: [],
  }

  print_rest([], shown, line => printed.add(line))
  expect printed == "and 31,922 more, 1,841 of them tied at rank 1234"
}

test "up to three that are in the running are named, and their count has commas" {
  (count, end) = each(
    (3, "3 of them in the running: 1:0x1 2:0x1 3:0x1"),
    (1000, "1,000 of them in the running: 1:0x1 2:0x1 3:0x1 ..."),
  )
  candidates = List.filled_by(count, i => Polynomial { width: 1 + i % 64, taps: 1 })
  running = List<Size>.filled_by(count, i => i)
  shown = Shortlist {
    places: [],
    kind_of: [],
    rows: [],
    more: 1000,
    tied: 0,
    last_rank: 1,
    running,
  }

  var printed = List<Text>()
  print_rest(candidates, shown, line => printed.push(line))
  expect printed == ["and 1,000 more", "unknowns leave {end}"]
}
