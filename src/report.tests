import unicode
import ./example { Example }
import ./polynomial { Width }
import ./profile { Finding }
import ./samples { ccitt, drawn }
import ./survey { survey }
import ./workspace { Workspace }

fn protection_table(profile: Profile, longest: Length) -> Text {
  var text = ""
  add_protection_table(edit text, profile, longest)
  text
}

test "flip counts that weren't examined are marked unknown" {
  cut_short = Profile {
    findings: [Finding { cleared: 900 }, Finding { cleared: 500 }, Finding { cleared: 499 }],
    itself: Example.from_powers(ccitt, [0, 5, 12, 16]),
  }

  expect protection_table(cut_short, 900) == """
    16:0x1021  x^16+x^12+x^5+1
    message bits  always caught  unknown  unnoticed  example
    1-499         3              -        4          0 4 11 16
    500           2              3        4          0 4 11 16
    501-900       1              2-3      4          0 4 11 16

    """
}

fn range_text(first: Int, last: Int) -> Text {
  if first > last { "-" } else if first == last { "{first}" } else { "{first}-{last}" }
}

// The plain versions make a text of each cell, and leave the layout to the library.
fn plain_rows(profile: Profile, longest: Length) -> Text {
  heading: List<Text> = ["message bits", "always caught", "unknown", "unnoticed", "example"]
  var rows: List<List<Text>> = [heading]
  for stretch in profile.stretches(longest) {
    example = stretch.example
    rows.push([
      range_text(stretch.first, stretch.last),
      "{stretch.caught}",
      range_text(stretch.caught + 1, example.flips() - 1),
      "{example.flips()}",
      example.positions.map(position => "{position}").join(" "),
    ])
  }

  unicode.format_table(rows, [])
}

fn plain_ranking(candidates: [Polynomial], field: Field, traffic: [Messages]) -> Text {
  covers = field.covers(traffic)
  places = ranking.rank(covers, field.kind_of)
  heading: List<Text> = ["rank", "polynomial"]
  var rows: List<List<Text>> = [heading + traffic.map(it => it.length.with_noun("bit", "bits"))]
  for number in ranking.order(places, field.kind_of) {
    kind = field.kind_of[number]
    labels: List<Text> = [rank_text(places[kind]), candidates[number].name()]
    rows.push(labels + covers[kind].map(cover => cover_text(cover)))
  }

  "Ranking, with the flips always caught at each length\n{unicode.format_table(rows, [])}"
}

test "a table is laid out as the library would" (width: Width, seed: u64, longest: Length) {
  var workspace = Workspace.new(Int(seed % 20_000))
  found = survey(drawn(width.ceil_div(2), seed), longest, edit workspace)
  expect protection_table(found, longest).cut('\n').1 == plain_rows(found, longest)
}

test "the longest lengths widen their column" {
  cleared = profile.max_length - 2
  wide = Profile {
    findings: [Finding { cleared }, Finding { cleared }, Finding { cleared: each(1, cleared - 5) }],
    itself: Example.from_powers(ccitt, [0, 5, 12, 16]),
  }

  expect protection_table(wide, cleared + 2).cut('\n').1 == plain_rows(wide, cleared + 2)
}

fn expect_plain_ranking(entries: [(Width, [u8; 4])], traffic: [Messages]) {
  var field = Field.new(), printed = ""
  for (_, [a, b, c, d]) in entries { field.add([a % 12, a % 12 + b % 2, c % 12, c % 12 + d % 2]) }
  candidates = entries.map(((width, _)) => drawn(width, 1))
  print_ranking(candidates, field, traffic, lines => printed.add("{lines}\n"))
  expect printed == plain_ranking(candidates, field, traffic)
}

test "a ranking is laid out as the library would" (
  entries: List<(Width, [u8; 4])>,
  traffic: [Messages; 2],
) {
  expect_plain_ranking(entries, traffic)
}

test "so is one that's printed in pieces" {
  entries = List<(Width, [u8; 4])>.filled_by(1000, i => (1 + i % 64, [u8(i % 7), 0, 3, u8(i % 2)]))
  expect_plain_ranking(entries, [
    Messages { length: 1, share: 1 },
    Messages { length: 9, share: 2 },
  ])
}
