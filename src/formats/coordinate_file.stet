// Reads and writes a coordinate file, which is CSV with the columns id, x, y and z.
pub module

import csv
import unicode
import vectors { vec3 }
import ../datum/parameters { Metres }
import ../datum/stations { Stations, is_coordinate, max_coordinate }

pub data Invalid { message: Text }

const bad_header = "the first line has to name each column once, as in id,x,y,z"

// Where each column is in a row, and how many cells a row has, counting those that are ignored.
data Header { id: Size, x: Size, y: Size, z: Size, cell_count: Size }

pub fn decode(contents: [u8]) -> Stations {
  text = contents.utf8() else fail Invalid { message: "it isn't UTF-8 text" }
  read_rows(text) catch csv.ParseError(e) { fail invalid_line(e.line, "{e.kind.message()}") }
}

// `csv.named_reader` would refuse a blank row of another width, and a name that two of the ignored
// columns share. So the header is read here, as a plain row.
fn read_rows(text: Str) -> Stations {
  var rows = csv.reader(text, ',')
  if not next_filled_row(edit rows) { fail Invalid { message: bad_header } }
  header = read_header(rows.row) else fail Invalid { message: bad_header }

  var found = Stations()
  while next_filled_row(edit rows) {
    // A decimal comma adds a cell, and would put the wrong numbers in the columns after it.
    if rows.row.size != header.cell_count {
      fail invalid_line(rows.line, "a row has a different number of cells than the header")
    }

    id = read_id(rows, header.id)
    if found.has(id) {
      fail invalid_line(rows.line, "the id {id} is on an earlier line too")
    }

    found[id] = vec3(
      read_metres(rows, header.x, "x"),
      read_metres(rows, header.y, "y"),
      read_metres(rows, header.z, "z"),
    )
  }

  found
}

// Moves to the next row that isn't blank. Returns false if there's none.
fn next_filled_row(edit rows: csv.Reader) -> Bool {
  while rows.next() {
    if not rows.row.all(cell => cell.is_blank()) { return true }
  }

  false
}

// Returns none unless id, x, y and z are each named once.
fn read_header(cells: [Text]) -> Header? {
  names = cells.map(cell => unicode.trim(cell).lower_ascii())
  Header {
    id: try find_only(names, "id"),
    x: try find_only(names, "x"),
    y: try find_only(names, "y"),
    z: try find_only(names, "z"),
    cell_count: cells.size,
  }
}

fn find_only(names: [Text], column: Str) -> Size? {
  if names.count(name => name == column) > 1 { return none }
  names.find_where(name => name == column)
}

fn read_id(rows: csv.Reader, at: Size) -> Text {
  id = unicode.trim(rows.row[at])
  if id.is_empty() { fail invalid_line(rows.line, "the id is empty") }

  // Reports print ids as they are.
  if id.chars.any(char => char.is_unsafe_to_print()) {
    fail invalid_line(rows.line, "the id has a control character")
  }

  id
}

fn read_metres(rows: csv.Reader, at: Size, column: Str) -> F64 {
  cell = unicode.trim(rows.row[at])
  metres = cell.to_float() else fail invalid_line(rows.line, "{column} isn't a number")
  if not is_coordinate(metres) {
    fail invalid_line(rows.line, "{column} has to be within {max_coordinate} m of 0")
  }

  metres
}

fn invalid_line(line: Int, problem: Str) -> Invalid {
  Invalid { message: "line {line}: {problem}" }
}

pub fn encode(positions: Stations) -> Text {
  var out = csv.Writer.for_programs(',', line_ending: :lf)
  out.write_row(["id", "x", "y", "z"])
  for id, position in positions {
    out.write_row([id, metres_text(position.x), metres_text(position.y), metres_text(position.z)])
  }

  out.take_text()
}

fn metres_text(coordinate: F64) -> Text {
  rounded = Metres.from_float(coordinate, :half_even) else panic("coordinates are in range")
  rounded.text()
}
