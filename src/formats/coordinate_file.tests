test "stations keep their order, and ids that differ in case or zeros are different" {
  found = decode("id,x,y,z\nb,1,2,3\nB,-4.5,+5,6e3\n01,0,0,0\n1,0,0,0")
  expect found.keys() == ["b", "B", "01", "1"]
  expect found["B"] == vec3(-4.5, 5.0, 6000.0)
}

test "a spreadsheet's export is read" {
  text = "\u{feff}Z, ID ,Note,X,Y\r\n3, Tor ,,1, 2\r\n,,,,\r\n\r\n6,\"Hill, Ås\",pillar,4,5\r\n"
  expect encode(decode(text))
    == "id,x,y,z\nTor,1.000000,2.000000,3.000000\n\"Hill, Ås\",4.000000,5.000000,6.000000\n"
}

const two_stations = "id,x,y,z\nA,1.000000,2.000000,3.000000\nB,4.000000,5.000000,6.000000\n"

test "a blank row is skipped, whatever its width and wherever it is" {
  var lines: List<Text> = ["id,x,y,z", "A,1,2,3", "B,4,5,6"]
  blank = each("", "   ", "\t", "\u{a0}", `""`, ",,", ",,,", " , , , ", ",,,,,,")
  lines.insert(each(0..4), blank)
  expect encode(decode(lines.join(each("\n", "\r\n")))) == two_stations
}

test "other columns are ignored, even if they share a name" {
  (first, second) = each(("note", "note"), ("Note", " note"), ("", ""), ("xx", "id2"))
  expect encode(decode("{first},id,x,y,{second},z\n7,A,1,2,8,3\n,B,4,5,pillar,6\n")) == two_stations
}

table Column | heading: Str | first: Str | second: Str {
  id         | "id"         | "A"        | "B"
  x          | "X"          | "1"        | "4"
  y          | " y"         | "2"        | "5"
  z          | "z "         | "3"        | "6"
  note       | "note"       | "7"        | ""
  unnamed    | ""           | ""         | "8"
}

test "a file is read exactly if it has each column once, in any order" (
  swaps: List<(u8, u8)>,
  left_out: Column?,
  added: List<Column>,
) {
  var columns = Column.all.filter(column => column != left_out) + added
  for (i, j) in swaps { columns.swap(Int(i) % columns.size, Int(j) % columns.size) }
  text = [
    columns.map(column => Text(column.heading)).join(","),
    columns.map(column => Text(column.first)).join(","),
    columns.map(column => Text(column.second)).join(","),
  ].join("\n")
  if [Column.id, :x, :y, :z].all(needed => columns.count(column => column == needed) == 1) {
    expect encode(decode(text)) == two_stations
  } else {
    expect refusal(text) == "the first line has to name each column once, as in id,x,y,z"
  }
}

test "a file may have no stations" { expect encode(decode("id,x,y,z")) == "id,x,y,z\n" }

test "a line may be of any length" {
  note = "n".repeat(1_100_000)
  expect encode(decode("id,x,y,z,note\nA,1,2,3,{note}\nB,4,5,6,\n")) == two_stations
}

test "coordinates are written to the micrometre, with no minus zero" {
  expect encode(decode("id,x,y,z\nA,-0.0000001,6378137.1234567,-1e9"))
    == "id,x,y,z\nA,0.000000,6378137.123457,-1000000000.000000\n"
}

type Micrometres = Int where -1_000_000_000_000_000 <= it <= 1_000_000_000_000_000

table Id | text: Str {
  plain  | "A1"
  comma  | "Hill, north"
  quote  | `"Old" mast`
  sign   | "-7"
}

test "a written file reads back" (rows: List<(Id, Micrometres, Micrometres, Micrometres)>) {
  var written = Stations()
  for (id, x, y, z) in rows { written[id.text] = vec3(F64(x), F64(y), F64(z)) / 1e6 }
  expect decode(encode(written)).entry_list() == written.entry_list()
}

fn refusal(contents: [u8]) -> Text {
  _ = decode(contents) catch e { return e.message }
  "accepted"
}

test refusal {
  ""                                 => "the first line has to name each column once, as in id,x,y,z"
  " \n,,\n"                          => "the first line has to name each column once, as in id,x,y,z"
  "A,1,2,3\n"                        => "the first line has to name each column once, as in id,x,y,z"
  "A,0,0,0\n"                        => "the first line has to name each column once, as in id,x,y,z"
  "id,x,y\n"                         => "the first line has to name each column once, as in id,x,y,z"
  "id,x,y,z,X\n"                     => "the first line has to name each column once, as in id,x,y,z"
  "id,x,y,z\nA,1,2\n"                => "line 2: a row has a different number of cells than the header"
  "id,x,y,z\nA,1,5,2,5,3,5\n"        => "line 2: a row has a different number of cells than the header"
  "id,x,y,z,note\nA,1,2,3\n"         => "line 2: a row has a different number of cells than the header"
  "id,x,y,z\n,,\n \n,,7\n"           => "line 4: a row has a different number of cells than the header"
  "id,x,y,z,note\n,,,,lost\n"        => "line 2: the id is empty"
  "id,x,y,z\n\"A,1,2,3\n"            => "line 2: a quote isn't closed on this line"
  "id,x,y,z\n ,1,2,3\n"              => "line 2: the id is empty"
  "id,x,y,z\n\"A\nB\",1,2,3\n"       => "line 2: a quote isn't closed on this line"
  "id,x,y,z\r\rA,1,2,\"\rB,1,2,\"\r" => "line 3: a quote isn't closed on this line"
  "id,x,y,z\rA,1,2,3\r"              => "line 1: a CR isn't followed by an LF"
  "id,x,y,z\nA,1,2,3\r"              => "line 2: a CR isn't followed by an LF"
  "id,x,y,z\nA\",1,2,3\n"            => "line 2: an unquoted cell contains a quote"
  "id,x,y,z\n\"A\"B,1,2,3\n"         => "line 2: there's text after a cell's closing quote"
  "id,x,y,z\n\"A\tB\",1,2,3\n"       => "line 2: the id has a control character"
  "id,x,y,z\nA,1,2,3\n\nA ,1,2,3\n"  => "line 4: the id A is on an earlier line too"
  "id,x,y,z\nA,,2,3\n"               => "line 2: x isn't a number"
  "id,x,y,z\nA,1,NaN,3\n"            => "line 2: y isn't a number"
  "id,x,y,z\nA,1,2,-1000000000.1\n"  => "line 2: z has to be within 1000000000 m of 0"
  "id,x,y,z\nA,1,2,1e999\n"          => "line 2: z isn't a number"
  [0xff]                             => "it isn't UTF-8 text"
}

// What may be typed in a column that's ignored. `is_open` means that a line ends inside its quotes.
table Note       | text: Str            | is_open: Bool {
  empty          | ""                   | false
  plain          | "pillar"             | false
  quoted         | `"pillar, 6"" bolt"` | false
  quoted_ditto   | `""""`               | false
  ditto          | `"`                  | true
  half_quoted    | `"6"" bolt`          | true
  broken_by_lf   | "\"by the\ngate\""   | true
  broken_by_crlf | "\"by the\r\ngate\"" | true
  broken_by_cr   | "\"by the\rgate\""   | true
}

type Line = blank | station(Note)

test "every station is read, or else the first line that ends inside quotes is named" (
  heading: Note,
  rows: List<Line>,
  is_note_first: Bool,
) {
  var lines = List<Text>(), ids = List<Text>(), first_open: Int? = none
  for i, row in [Line.station(heading)] + rows {
    :station(note) = row else {
      lines.push("")
      continue
    }

    cells = if i == 0 { "id,x,y,z" } else { "S{i},1,2,3" }
    lines.push(if is_note_first { "{note.text},{cells}" } else { "{cells},{note.text}" })
    if i > 0 { ids.push("S{i}") }
    if note.is_open and first_open is none { first_open = i + 1 }
  }

  ending = each("\n", "\r\n")
  text = lines.join(ending) + each("", ending)
  if first_open is some(line) {
    expect refusal(text) == "line {line}: a quote isn't closed on this line"
  } else {
    expect decode(text).keys() == ids
  }
}

test "no station is lost without a word, whatever the notes and the line endings" (
  rows: List<(Note, Note)>,
) {
  ending = each("\n", "\r\n", "\r")
  var text = "note,id,x,y,z,note\n"
  for i, (first, last) in rows { text.add("{first.text},S{i},1,2,3,{last.text}{ending}") }
  found = decode(text + "\n") catch _ { return }
  expect found.keys() == List.filled_by(rows.size, i => "S{i}")
}
