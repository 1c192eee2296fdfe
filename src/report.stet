// The text that the command prints. Each column is as wide as its widest cell, and then two spaces.
import ./distinct { Distinct }
import ./kind { Cover }
import ./polynomial { Polynomial }
import ./profile { Length, Profile }
import ./ranking { Field, Place }
import ./rate { Rate }
import ./score { Score }
import ./shortlist { Shortlist }
import ./traffic { Messages }

// Adds a heading, and a row for each stretch of lengths that has the same protection.
pub fn add_protection_table(edit text: Text, profile: Profile, longest: Length) {
  stretches = profile.stretches(longest)

  // The other columns hold counts of two digits, so their headings are their widest cells.
  var lengths_width = "message bits".size
  for stretch in stretches {
    lengths_width = max(lengths_width, range_size(stretch.first, stretch.last))
  }

  profile.itself.polynomial.add_name(edit text)
  text.add("  ")
  profile.itself.polynomial.add_formula(edit text)
  text.push('\n')
  add_cell(edit text, lengths_width, (edit cell) => cell.add("message bits"))
  text.add("always caught  unknown  unnoticed  example\n")
  for stretch in stretches {
    flips = stretch.example.flips()
    add_cell(
      edit text,
      lengths_width,
      (edit cell) => add_range(edit cell, stretch.first, stretch.last),
    )
    add_cell(edit text, "always caught".size, (edit cell) => cell.add_int(stretch.caught))
    add_cell(
      edit text,
      "unknown".size,
      (edit cell) => add_range(edit cell, stretch.caught + 1, flips - 1),
    )
    add_cell(edit text, "unnoticed".size, (edit cell) => cell.add_int(flips))
    for i, position in stretch.example.positions {
      text.add_int(position)
      text.push(if i + 1 < flips { ' ' } else { '\n' })
    }
  }
}

// Prints a row for each candidate that's shown, with the flips that it always catches at each
// length of the traffic. `print` takes one or more lines, without the last one's ending.
pub fn print_by_flips(
  candidates: [Polynomial],
  field: Field,
  traffic: [Messages],
  shown: Shortlist,
  print: fn(Str),
) {
  kinds = field.kinds()
  var has_row = List.filled(kinds.size, false)
  for number in shown.rows { has_row[field.kind_of[number]] = true }

  lengths = Distinct.of(traffic.map(messages => messages.length))
  var columns = Columns.new([], lengths)
  for kind, own in kinds {
    if not has_row[kind] { continue }
    for column, length in lengths.items { columns.widen(column, cover_size(own.at(length))) }
  }

  title = "Ranking, with the flips always caught at each length"
  print_ranking(title, columns, candidates, shown, print, add_row => {
    for alike in shown.rows.chunks_by(number => field.kind_of[number]) {
      own = kinds[field.kind_of[alike[0]]]
      cells =
        columns.line((column, edit cell) => add_cover(edit cell, own.at(lengths.items[column])))
      for number in alike { add_row(number, cells) }
    }
  })
}

// Prints a row for each candidate that's shown, with its chances. `each_score` visits those
// candidates in order, and the columns have to have been fitted to their scores.
pub fn print_by_chance(
  candidates: [Polynomial],
  rate: Rate,
  columns: Columns,
  shown: Shortlist,
  print: fn(Str),
  each_score: fn(fn(Size, Score)),
) {
  print("")
  title = "Ranking at an error rate of {rate.text}, with the chance of unnoticed damage"
  print_ranking(title, columns, candidates, shown, print, add_row => {
    each_score((number, score) => {
      add_row(number, columns.line((column, edit cell) => cell.add(chance_text(score, column))))
    })
  })
}

pub fn Columns.for_chances(lengths: Distinct<Length>) -> Columns {
  Columns.new(["all traffic"], lengths)
}

pub fn Columns.fit(edit self, score: Score) {
  for column in 0..@widths.size { @widen(column, chance_text(score, column).size) }
}

fn chance_text(score: Score, column: Size) -> Text {
  cell = if column == 0 { score.total } else { score.cells[column - 1] }
  if cell.is_worked_out { cell.figure.text() } else { "at most {cell.figure.text()}" }
}

// A ranking's columns after the polynomial. Some have labels, and then there's one for each
// different length. `printed` has a length's column once for each time that it was given.
pub type Columns { headings: List<Text>, widths: List<Size>, printed: List<Size> }

fn Columns.new(take labels: List<Text>, lengths: Distinct<Length>) -> Columns {
  var printed = List<Size>.filled_by(labels.size, column => column)
  for number in lengths.number_of { printed.push(labels.size + number) }
  headings = labels + lengths.items.map(length => length.with_noun("bit", "bits"))
  Columns { widths: headings.map(heading => heading.size), headings, printed }
}

inline fn Columns.widen(edit self, column: Size, size: Size) {
  @widths[column] = max(@widths[column], size)
}

// This much is enough for the cells of a few lengths.
const usual_line_bytes = 128

// Returns a row's cells, with no spaces after the last.
inline fn Columns.line(self, add_content: fn(Size, edit Text)) -> Text {
  var line = ""
  line.reserve(usual_line_bytes)
  for column in @printed {
    add_cell(edit line, @widths[column], (edit cell) => add_content(column, edit cell))
  }

  line.trim_end()
}

// How much of a long ranking is printed at a time.
const piece_bytes = 16 << 10

// Prints either ranking. `each_row` passes on each shown candidate's number, and its line of cells.
inline fn print_ranking(
  title: Str,
  columns: Columns,
  candidates: [Polynomial],
  shown: Shortlist,
  print: fn(Str),
  each_row: fn(fn(Size, Str)),
) {
  var rank_width = "rank".size, name_width = "polynomial".size
  for number in shown.rows {
    rank_width = max(rank_width, rank_size(shown.place_of(number)))
    name_width = max(name_width, candidates[number].name_size())
  }

  var text = "{title}\n"
  add_cell(edit text, rank_width, (edit cell) => cell.add("rank"))
  add_cell(edit text, name_width, (edit cell) => cell.add("polynomial"))
  text.add(columns.line((column, edit cell) => cell.add(columns.headings[column])))
  each_row((number, cells) => {
    if text.size < piece_bytes {
      text.push('\n')
    } else {
      print(text)
      text.clear()
    }

    add_cell(edit text, rank_width, (edit cell) => add_rank(edit cell, shown.place_of(number)))
    add_cell(edit text, name_width, (edit cell) => candidates[number].add_name(edit cell))
    text.add(cells)
  })

  print(text)
  print_rest(candidates, shown, print)
}

const max_named = 3

// A ranking that was cut ends by counting the rest, and naming the first that are in the running.
fn print_rest(candidates: [Polynomial], shown: Shortlist, print: fn(Str)) {
  if shown.more == 0 { return }
  var line = "and {shown.more.with_commas()} more"
  if shown.tied > 0 {
    line.add(", {shown.tied.with_commas()} of them tied at rank {shown.last_rank}")
  }

  print(line)
  if shown.running.is_empty() { return }
  var names = shown.running.first_items(max_named).map(number => candidates[number].name())
  if shown.running.size > max_named { names.push("...") }
  count = shown.running.size.with_commas()
  print("unknowns leave {count} of them in the running: {names.join(" ")}")
}

// There are enough for a range of two of the longest lengths.
const spaces = "                                          "

inline fn add_cell(edit text: Text, width: Size, add_content: fn(edit Text)) {
  end = text.size + width + 2
  add_content(edit text)
  text.add(spaces[..end - text.size])
}

inline fn add_rank(edit text: Text, place: Place) {
  text.add_int(place.rank)
  if place.best != place.worst { text.add(" (could be {place.best}-{place.worst})") }
}

inline fn rank_size(place: Place) -> Size {
  if place.best == place.worst { return digits(place.rank) }
  digits(place.rank) + " (could be )".size + range_size(place.best, place.worst)
}

const at_least = "at least "

inline fn add_cover(edit text: Text, cover: Cover) {
  if cover.has_unknown() { text.add(at_least) }
  text.add_int(cover.caught)
}

inline fn cover_size(cover: Cover) -> Size {
  (if cover.has_unknown() { at_least.size } else { 0 }) + 1 + Int(cover.caught >= 10)
}

// An empty range is a dash, so that every row has all of its columns.
inline fn add_range(edit text: Text, first: Int, last: Int) {
  if first < last {
    text.add("{first}-{last}")
  } else if first == last {
    text.add_int(first)
  } else {
    text.push('-')
  }
}

fn range_size(first: Int, last: Int) -> Size {
  digits(last) + (if first < last { digits(first) + 1 } else { 0 })
}

inline fn digits(number: Int) -> Size { u64(number).ilog10() + 1 }
