// The text that the command prints. Each column is as wide as its widest cell, and then two spaces.
import ./polynomial { Polynomial }
import ./profile { Length, Profile }
import ./ranking { Cover, Field, Place }
import ./traffic { Messages }

// Adds a heading, and a row for each stretch of lengths that has the same protection.
pub fn add_protection_table(edit text: Text, profile: Profile, longest: Length) {
  stretches = profile.stretches(longest)

  // The other columns hold counts of two digits, so their headings are their widest cells.
  var lengths_width = "message bits".size
  for stretch in stretches {
    lengths_width = max(lengths_width, range_size(stretch.first, stretch.last))
  }

  profile.itself.polynomial.add_name(edit text)
  text.add("  ")
  profile.itself.polynomial.add_formula(edit text)
  text.push('\n')
  add_cell(edit text, lengths_width, (edit cell) => cell.add("message bits"))
  text.add("always caught  unknown  unnoticed  example\n")
  for stretch in stretches {
    flips = stretch.example.flips()
    add_cell(
      edit text,
      lengths_width,
      (edit cell) => add_range(edit cell, stretch.first, stretch.last),
    )
    add_cell(edit text, "always caught".size, (edit cell) => cell.add_int(stretch.caught))
    add_cell(
      edit text,
      "unknown".size,
      (edit cell) => add_range(edit cell, stretch.caught + 1, flips - 1),
    )
    add_cell(edit text, "unnoticed".size, (edit cell) => cell.add_int(flips))
    for i, position in stretch.example.positions {
      text.add_int(position)
      text.push(if i + 1 < flips { ' ' } else { '\n' })
    }
  }
}

// How much of a long ranking is printed at a time.
const piece_bytes = 16 << 10

// Prints a row for each candidate, with the flips that it always catches at each length of the
// traffic. `print` takes one or more lines, without the last one's ending.
pub fn print_ranking(candidates: [Polynomial], field: Field, traffic: [Messages], print: fn(Str)) {
  covers = field.covers(traffic)
  places = ranking.rank(covers, field.kind_of)
  ranks = places.map(place => rank_text(place))
  rank_width = max("rank".size, ranks.map(rank => rank.size).max() else 0)
  var name_width = "polynomial".size
  for candidate in candidates { name_width = max(name_width, candidate.name_size()) }

  // These are the rows' ends, which are the same for each candidate of a kind.
  headings = traffic.map(messages => messages.length.with_noun("bit", "bits"))
  cells = [headings] + covers.map(own => own.map(cover => cover_text(cover)))
  ends = aligned(cells)

  var text = "Ranking, with the flips always caught at each length\n"
  add_cell(edit text, rank_width, (edit cell) => cell.add("rank"))
  add_cell(edit text, name_width, (edit cell) => cell.add("polynomial"))
  text.add(ends[0])
  for number in ranking.order(places, field.kind_of) {
    if text.size < piece_bytes {
      text.push('\n')
    } else {
      print(text)
      text.clear()
    }

    kind = field.kind_of[number]
    add_cell(edit text, rank_width, (edit cell) => cell.add(ranks[kind]))
    add_cell(edit text, name_width, (edit cell) => candidates[number].add_name(edit cell))
    text.add(ends[1 + kind])
  }

  print(text)
}

// Returns a line for each row, with no spaces at its end.
fn aligned(rows: [List<Text>]) -> List<Text> {
  var widths = List.filled(rows[0].size, 0)
  for row in rows {
    for i, content in row { widths[i] = max(widths[i], content.size) }
  }

  rows.map(row => {
    var line = ""
    for i, content in row {
      add_cell(edit line, widths[i], (edit cell) => cell.add(content))
    }

    line.trim_end()
  })
}

// There are enough for a range of two of the longest lengths.
const spaces = "                                          "

inline fn add_cell(edit text: Text, width: Size, add_content: fn(edit Text)) {
  end = text.size + width + 2
  add_content(edit text)
  text.add(spaces.first_bytes(end - text.size))
}

fn rank_text(place: Place) -> Text {
  if place.best == place.worst { return "{place.rank}" }
  "{place.rank} (could be {place.best}-{place.worst})"
}

fn cover_text(cover: Cover) -> Text {
  if cover.caught == cover.at_best { "{cover.caught}" } else { "at least {cover.caught}" }
}

// An empty range is a dash, so that every row has all of its columns.
inline fn add_range(edit text: Text, first: Int, last: Int) {
  if first < last {
    text.add("{first}-{last}")
  } else if first == last {
    text.add_int(first)
  } else {
    text.push('-')
  }
}

fn range_size(first: Length, last: Length) -> Size {
  u64(last).ilog10() + 1 + (if first < last { u64(first).ilog10() + 2 } else { 0 })
}
