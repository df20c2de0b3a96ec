// Reads and writes a coordinate file, which is CSV with the columns id, x, y and z.
pub module

import csv
import unicode
import vectors { vec3 }
import ../datum/parameters { Metres }
import ../datum/stations { Stations, is_coordinate, max_coordinate }

pub data Invalid { message: Text }

const columns: List<Text> = ["id", "x", "y", "z"]
const bad_header = "the first line has to name each column once, as in id,x,y,z"

pub fn decode(contents: [u8]) -> Stations {
  text = contents.utf8() else fail Invalid { message: "it isn't UTF-8 text" }
  read_rows(text) catch csv.ParseError(e) {
    // A file with no header looks as if it repeats a name, if its first station repeats a number.
    if e.kind is :duplicate_column { fail Invalid { message: bad_header } }
    fail invalid_line(e.line, "{e.kind.message()}")
  }
}

fn read_rows(text: Str) -> Stations {
  var rows = csv.named_reader(text, ',')
  rows.rename_columns(name => unicode.trim(name).lower_ascii())
  if not columns.all(column => rows.names.has(column)) { fail Invalid { message: bad_header } }

  var found = Stations()
  while rows.next() {
    if rows.row.all(each_cell => each_cell.is_blank()) { continue }  // A spreadsheet's empty row
    id = read_id(rows)
    if found.has(id) {
      fail invalid_line(rows.line, "the id {id} is on an earlier line too")
    }

    found[id] = vec3(read_metres(rows, "x"), read_metres(rows, "y"), read_metres(rows, "z"))
  }

  found
}

fn cell(rows: csv.Reader, column: Str) -> Text {
  unicode.trim(rows.get(column) else panic("the header has every column"))
}

fn read_id(rows: csv.Reader) -> Text {
  id = cell(rows, "id")
  if id.is_empty() { fail invalid_line(rows.line, "the id is empty") }

  // Reports print ids as they are.
  if id.chars.any(char => char.is_unsafe_to_print()) {
    fail invalid_line(rows.line, "the id has a control character")
  }

  id
}

fn read_metres(rows: csv.Reader, column: Str) -> F64 {
  metres =
    cell(rows, column).to_float() else fail invalid_line(rows.line, "{column} isn't a number")
  if not is_coordinate(metres) {
    fail invalid_line(rows.line, "{column} has to be within {max_coordinate} m of 0")
  }

  metres
}

fn invalid_line(line: Int, problem: Str) -> Invalid {
  Invalid { message: "line {line}: {problem}" }
}

pub fn encode(positions: Stations) -> Text {
  var out = csv.Writer.for_programs(',', line_ending: :lf)
  out.write_row(columns)
  for id, position in positions {
    out.write_row([id, metres_text(position.x), metres_text(position.y), metres_text(position.z)])
  }

  out.take_text()
}

fn metres_text(coordinate: F64) -> Text {
  rounded = Metres.from_float(coordinate, :half_even) else panic("coordinates are in range")
  rounded.text()
}
