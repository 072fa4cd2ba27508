// Reads rows from CSV text as people and spreadsheets write it, with stray spaces and blank rows.
import csv

// A column that no field of the row is named for. Even where those are refused, one is let through
// if it's empty or its name begins with #.
pub type UnknownColumns = ignored | refused

// Which of a row's columns a file may leave out, and what becomes of any others that it has.
pub data Layout { optional: [Str], unknown: UnknownColumns }

pub data BadLine { line: Int, message: Text }

// Returns each row with the number of its line.
pub fn read<T: csv.Csv + Owned>(text: Str, layout: Layout) -> List<(Int, T)> {
  strict = without_blank_rows(csv.repair(text, ',', csv.Leniency { trim_around_quotes: true }))
  read_strict<T>(strict, layout) catch e {
    fail match e {
      BadLine(bad) => bad
      csv.ParseError(error) => BadLine { line: error.line, message: "{error.kind.message()}" }
      csv.RecordError(error) => BadLine {
        line: error.line,
        message: "{error.column}: {error.message}",
      }
    }
  }
}

fn read_strict<T: csv.Csv + Owned>(text: Str, layout: Layout) -> List<(Int, T)> {
  var reader = csv.named_reader(text, ',')
  reader.rename_columns(name => name.trim())

  // Decoding would miss this in a file with no rows, such as the wrong file.
  known = csv.column_names<T>()
  for column in known {
    if not reader.names.has(column) and not layout.optional.has(column) {
      fail BadLine { line: 1, message: "there's no column named {column}" }
    }
  }

  must_be_empty = layout.refused_columns(reader.names, known)
  options = csv.RecordOptions { allow_missing: layout.optional, trim_cells: true }
  var rows = List<(Int, T)>()
  while reader.next() {
    if must_be_empty.first_where(at => is_filled(reader.row[at])) is some(at) {
      fail BadLine {
        line: reader.line,
        message: "there's text in {describe_unknown(reader.names, at)}",
      }
    }

    rows.push((reader.line, reader.decode<T>(options)))
  }

  rows
}

// The positions of the columns that no row may fill.
fn Layout.refused_columns(self, names: [Text], known: [Text]) -> List<Size> {
  if @unknown is :ignored { return [] }
  List<Size>
    .filled_by(names.size, at => at)
    .filter(at => not known.has(names[at]) and not names[at].starts_with("#"))
}

fn describe_unknown(names: [Text], at: Size) -> Text {
  if names[at].is_empty() { return "column {at + 1}, which has no name" }
  "an unknown column, named {names[at]}"
}

const spaces = ascii_set(" \t")
const commas_and_spaces = ascii_set(", \t")

fn is_filled(cell: Str) -> Bool { not cell.trim_chars(spaces).is_empty() }

// Empties each row below the header that has only commas and spaces. The reader would refuse one of
// the wrong width, but it skips an empty line, and still counts it.
//
// A line inside a quoted cell isn't a row, and counting quotes is enough to tell. In strict CSV
// each quote opens a cell, closes it or is one of a doubled pair, so the count is odd just inside
// one. A stray quote upsets the count only for later lines, and the reader stops before those.
fn without_blank_rows(text: Str) -> Text {
  var lines = List<Str>(), is_below_header = false, is_in_quotes = false
  for line in text.split('\n') {
    is_blank = line.trim_suffix("\r").trim_chars(commas_and_spaces).is_empty()
    lines.push(if is_blank and is_below_header and not is_in_quotes { "" } else { line })
    if not line.is_blank() { is_below_header = true }
    if line.count("\"") % 2 == 1 { is_in_quotes = not is_in_quotes }
  }

  lines.join("\n")
}
