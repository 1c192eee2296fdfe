// The text that the command prints. Each column is as wide as its widest cell, and then two spaces.
import ./distinct { Distinct }
import ./kind { Cover }
import ./polynomial { Polynomial }
import ./profile { Length, Profile }
import ./ranking { Field, Place }
import ./rate { Rate }
import ./score { Cell, Score }
import ./shortlist { Shortlist }
import ./traffic { Messages }

// Adds a heading, and a row for each stretch of lengths that has the same protection.
pub fn add_protection_table(edit text: Text, profile: Profile, longest: Length) {
  stretches = profile.stretches(longest)

  // The other columns hold counts of two digits, so their headings are their widest cells.
  var lengths_width = "message bits".size
  for stretch in stretches {
    lengths_width = max(lengths_width, range_size(stretch.first, stretch.last))
  }

  profile.itself.polynomial.add_name(edit text)
  text.add("  ")
  profile.itself.polynomial.add_formula(edit text)
  text.push('\n')
  add_cell(edit text, lengths_width, (edit cell) => cell.add("message bits"))
  text.add("always caught  unknown  unnoticed  example\n")
  for stretch in stretches {
    flips = stretch.example.flips()
    add_cell(
      edit text,
      lengths_width,
      (edit cell) => add_range(edit cell, stretch.first, stretch.last),
    )
    add_cell(edit text, "always caught".size, (edit cell) => cell.add_int(stretch.caught))
    add_cell(
      edit text,
      "unknown".size,
      (edit cell) => add_range(edit cell, stretch.caught + 1, flips - 1),
    )
    add_cell(edit text, "unnoticed".size, (edit cell) => cell.add_int(flips))
    for i, position in stretch.example.positions {
      text.add_int(position)
      text.push(if i + 1 < flips { ' ' } else { '\n' })
    }
  }
}

// How much of a long ranking is printed at a time.
const piece_bytes = 16 << 10

// Prints a row for each candidate that's shown, with the flips that it always catches at each
// length of the traffic. `print` takes one or more lines, without the last one's ending.
pub fn print_ranking(
  candidates: [Polynomial],
  field: Field,
  traffic: [Messages],
  shown: Shortlist,
  print: fn(Str),
) {
  kinds = field.kinds()
  ranks = shown.places.map(place => rank_text(place))
  var has_row = List.filled(kinds.size, false)
  for number in shown.rows { has_row[field.kind_of[number]] = true }

  name_width = widest_name(candidates, shown.rows)
  headings = traffic.map(messages => length_heading(messages.length))
  var rank_width = "rank".size, widths: List<Size> = headings.map(heading => heading.size)
  for kind, own in kinds {
    if not has_row[kind] { continue }
    rank_width = max(rank_width, ranks[kind].size)
    for i, messages in traffic {
      widths[i] = max(widths[i], cover_size(own.at(messages.length)))
    }
  }

  var text = "Ranking, with the flips always caught at each length\n"
  add_cell(edit text, rank_width, (edit cell) => cell.add("rank"))
  add_cell(edit text, name_width, (edit cell) => cell.add("polynomial"))
  text.add(aligned(widths, (i, edit cell) => cell.add(headings[i])))
  for alike in shown.rows.chunks_by(number => field.kind_of[number]) {
    kind = field.kind_of[alike[0]]
    end = aligned(widths, (i, edit cell) => add_cover(edit cell, kinds[kind].at(traffic[i].length)))
    for number in alike {
      if text.size < piece_bytes {
        text.push('\n')
      } else {
        print(text)
        text.clear()
      }

      add_cell(edit text, rank_width, (edit cell) => cell.add(ranks[kind]))
      add_cell(edit text, name_width, (edit cell) => candidates[number].add_name(edit cell))
      text.add(end)
    }
  }

  print(text)
  print_rest(candidates, shown, print)
}

const max_named = 3

// A ranking that was cut ends by counting the rest, and naming the first that are in the running.
pub fn print_rest(candidates: [Polynomial], shown: Shortlist, print: fn(Str)) {
  if shown.more == 0 { return }
  var line = "and {shown.more.with_commas()} more"
  if shown.tied > 0 {
    line.add(", {shown.tied.with_commas()} of them tied at rank {shown.last_rank}")
  }

  print(line)
  if shown.running.is_empty() { return }
  var names = shown.running.first_items(max_named).map(number => candidates[number].name())
  if shown.running.size > max_named { names.push("...") }
  count = shown.running.size.with_commas()
  print("unknowns leave {count} of them in the running: {names.join(" ")}")
}

fn widest_name(candidates: [Polynomial], rows: [Size]) -> Size {
  var width = "polynomial".size
  for number in rows { width = max(width, candidates[number].name_size()) }
  width
}

fn length_heading(length: Length) -> Text { length.with_noun("bit", "bits") }

// The layout of the ranking by chance. Every row has to be fitted before the first is printed.
//
// A repeated length has one heading and width, and `printed` has its column once for each repeat.
pub type ChanceTable { headings: List<Text>, widths: List<Size>, printed: List<Size> }

const rank_column = 0
const name_column = 1
const total_column = 2
const first_length_column = 3

pub fn ChanceTable.new(
  candidates: [Polynomial],
  rows: [Size],
  lengths: Distinct<Length>,
) -> ChanceTable {
  labels: List<Text> = ["rank", "polynomial", "all traffic"]
  headings = labels + lengths.items.map(length => length_heading(length))
  var widths: List<Size> = headings.map(heading => heading.size)
  widths[name_column] = widest_name(candidates, rows)
  var printed: List<Size> = [rank_column, name_column, total_column]
  for number in lengths.number_of { printed.push(first_length_column + number) }
  ChanceTable { headings, widths, printed }
}

pub fn ChanceTable.fit(edit self, score: Score) {
  @widen(total_column, chance_text(score.total))
  for i, cell in score.cells { @widen(first_length_column + i, chance_text(cell)) }
}

pub fn ChanceTable.fit_ranks(edit self, places: [Place]) {
  for place in places { @widen(rank_column, rank_text(place)) }
}

fn ChanceTable.widen(edit self, column: Size, content: Str) {
  @widths[column] = max(@widths[column], content.size)
}

pub fn ChanceTable.heading(self, rate: Rate) -> Text {
  "Ranking at an error rate of {rate.text}, with the chance of unnoticed damage\n"
    + @line((column, edit cell) => cell.add(@headings[column]))
}

pub fn ChanceTable.row(self, place: Place, candidate: Polynomial, score: Score) -> Text {
  @line((column, edit cell) => match column {
    report.rank_column => cell.add(rank_text(place))
    report.name_column => candidate.add_name(edit cell)
    report.total_column => cell.add(chance_text(score.total))
    else => cell.add(chance_text(score.cells[column - first_length_column]))
  })
}

inline fn ChanceTable.line(self, add_content: fn(Size, edit Text)) -> Text {
  aligned(
    @printed.map(column => @widths[column]),
    (i, edit cell) => add_content(@printed[i], edit cell),
  )
}

fn chance_text(cell: Cell) -> Text {
  if cell.is_worked_out { cell.figure.text() } else { "at most {cell.figure.text()}" }
}

// Returns a cell for each width, with no spaces after the last.
inline fn aligned(widths: [Size], add_content: fn(Int, edit Text)) -> Text {
  var line = ""
  for i, width in widths {
    add_cell(edit line, width, (edit cell) => add_content(i, edit cell))
  }

  line.trim_end()
}

// There are enough for a range of two of the longest lengths.
const spaces = "                                          "

inline fn add_cell(edit text: Text, width: Size, add_content: fn(edit Text)) {
  end = text.size + width + 2
  add_content(edit text)
  text.add(spaces.first_bytes(end - text.size))
}

fn rank_text(place: Place) -> Text {
  if place.best == place.worst { return "{place.rank}" }
  "{place.rank} (could be {place.best}-{place.worst})"
}

const at_least = "at least "

inline fn add_cover(edit text: Text, cover: Cover) {
  if cover.has_unknown() { text.add(at_least) }
  text.add_int(cover.caught)
}

inline fn cover_size(cover: Cover) -> Size {
  (if cover.has_unknown() { at_least.size } else { 0 }) + 1 + Int(cover.caught >= 10)
}

// An empty range is a dash, so that every row has all of its columns.
inline fn add_range(edit text: Text, first: Int, last: Int) {
  if first < last {
    text.add("{first}-{last}")
  } else if first == last {
    text.add_int(first)
  } else {
    text.push('-')
  }
}

fn range_size(first: Length, last: Length) -> Size {
  u64(last).ilog10() + 1 + (if first < last { u64(first).ilog10() + 2 } else { 0 })
}
