// Reads and writes a coordinate file, which is CSV with the columns id, x, y and z.
pub module

import csv
import unicode
import vectors { vec3 }
import ../datum/parameters { Metres }
import ../datum/stations { Stations, is_coordinate, max_coordinate }

pub data Invalid { message: Text }

const bad_header = "the first line has to name each column once, as in id,x,y,z"

// Where each column is in a row, and how many cells a row has, counting those that are ignored.
data Header { id: Size, x: Size, y: Size, z: Size, cell_count: Size }

pub fn decode(contents: [u8]) -> Stations {
  text = contents.utf8() else fail Invalid { message: "it isn't UTF-8 text" }

  // `csv.named_line_reader` would refuse a blank row of another width, and a name that two of the
  // ignored columns share. So the header is read here, as a plain row.
  var rows = csv.line_reader(','), header: Header? = none, found = Stations()
  rows.max_row_bytes = Size.largest()  // The default would refuse a line of over 1 MiB.
  for line in text.lines() {
    if not read_filled_row(edit rows, line) { continue }
    if header is some(columns) {
      add_station(edit found, rows, columns)
    } else {
      header = read_header(rows.row) else fail Invalid { message: bad_header }
    }
  }

  if header is none { fail Invalid { message: bad_header } }
  found
}

// Reads a line into `rows.row`. Returns false if it's blank.
fn read_filled_row(edit rows: csv.LineReader, line: Str) -> Bool {
  // A lone CR is always refused. But it breaks a line too, so an open quote gets the blame first.
  if line.has('\r') {
    number = rows.line + 1
    for part in line.split('\r') { _ = add_whole_row(edit rows, part) }
    fail invalid_line(number, "{csv.ErrorKind.bare_cr.message()}")
  }

  match add_whole_row(edit rows, line) {
    :row => not rows.row.all(cell => cell.is_blank())
    :need_input => false  // The line is empty.
    :invalid(kind) => fail invalid_line(rows.line, "{kind.message()}")
  }
}

// A row has to end with its line, or a stray quote could swallow the stations below it.
fn add_whole_row(edit rows: csv.LineReader, line: Str) -> csv.LineResult {
  outcome = rows.add_line(line)
  if rows.is_mid_row() {
    fail invalid_line(rows.line, "a quote isn't closed on this line")
  }

  outcome
}

fn add_station(edit found: Stations, rows: csv.LineReader, header: Header) {
  // A decimal comma adds a cell, and would put the wrong numbers in the columns after it.
  if rows.row.size != header.cell_count {
    fail invalid_line(rows.line, "a row has a different number of cells than the header")
  }

  id = read_id(rows, header.id)
  if found.has(id) {
    fail invalid_line(rows.line, "the id {id} is on an earlier line too")
  }

  found[id] = vec3(
    read_metres(rows, header.x, "x"),
    read_metres(rows, header.y, "y"),
    read_metres(rows, header.z, "z"),
  )
}

// Returns none unless id, x, y and z are each named once.
fn read_header(cells: [Text]) -> Header? {
  names = cells.map(cell => unicode.trim(cell).lower_ascii())
  Header {
    id: try find_only(names, "id"),
    x: try find_only(names, "x"),
    y: try find_only(names, "y"),
    z: try find_only(names, "z"),
    cell_count: cells.size,
  }
}

fn find_only(names: [Text], column: Str) -> Size? {
  if names.count(name => name == column) > 1 { return none }
  names.find_where(name => name == column)
}

fn read_id(rows: csv.LineReader, at: Size) -> Text {
  id = unicode.trim(rows.row[at])
  if id.is_empty() { fail invalid_line(rows.line, "the id is empty") }

  // Reports print ids as they are.
  if id.chars.any(char => char.is_unsafe_to_print()) {
    fail invalid_line(rows.line, "the id has a control character")
  }

  id
}

fn read_metres(rows: csv.LineReader, at: Size, column: Str) -> F64 {
  cell = unicode.trim(rows.row[at])
  metres = cell.to_float() else fail invalid_line(rows.line, "{column} isn't a number")
  if not is_coordinate(metres) {
    fail invalid_line(rows.line, "{column} has to be within {max_coordinate} m of 0")
  }

  metres
}

fn invalid_line(line: Int, problem: Str) -> Invalid {
  Invalid { message: "line {line}: {problem}" }
}

pub fn encode(positions: Stations) -> Text {
  var out = csv.Writer.for_programs(',', line_ending: :lf)
  out.write_row(["id", "x", "y", "z"])
  for id, position in positions {
    out.write_row([id, metres_text(position.x), metres_text(position.y), metres_text(position.z)])
  }

  out.take_text()
}

fn metres_text(coordinate: F64) -> Text {
  rounded = Metres.from_float(coordinate, :half_even) else panic("coordinates are in range")
  rounded.text()
}
