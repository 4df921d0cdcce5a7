// A ditto mark mustn't make a row vanish. sheets.stet has the rule that sees to that.
import server/scenarios { CommandResult, run_command }
import ./records { parse }
import ./samples { header, mistakes_in, with_tool }

const ditto_message =
  `a quoted cell runs over several lines and could hide a row; a ditto mark (") may be the cause`

test "ditto marks are refused, on the line of the first" with scenarios {
  rows = """
    a,Aus,bus,Smith,1850,Aus,
    ",Aus,cus,Jones,1800,Aus,
    ",Aus,dus,Gray,1820,Aus,
    """

  with_tool(() => {
    expect run_command("", input: header + rows)
      == CommandResult { exit_code: 1, stderr: "synonymy: line 3: {ditto_message}\n" }
  })
}

test "ditto marks are refused in a source, or in a column that isn't used" with scenarios {
  lines: List<Text> = [
    "{header.trim()},{each("ruling_source", "notes")}",
    "a,Aus,bus,Smith,1850,Aus,suppressed,\"Drawer 4,\nseen\"",
    `a,Aus,cus,Jones,1820,Aus,suppressed,"`,
    `a,Aus,dus,Gray,1800,Aus,suppressed,"`,
  ]

  with_tool(() => {
    expect run_command("", input: lines.join("\n"))
      == CommandResult { exit_code: 1, stderr: "synonymy: line 4: {ditto_message}\n" }
  })
}

test "a row with a ditto mark counts for nothing, and the mistakes below it are reported too" {
  rows = [
    `",Aus,cus,Jones,1800,Aus,`,
    `",Aus,dus,Gray,1820,Aus,suppressed`,
    ",Aus,dus,Gray,1820,Aus,",
    ",Aus,dus,Gray,1820,Aus,",
  ]

  expect mistakes_in(header + rows.join("\n"))
    == ["2: {ditto_message}", "5: this repeats the name on line 4"]
}

test "ditto marks in two columns are named, and not the number of cells that they leave" {
  rows = [`",Aus,cus,Jones,1800,Aus,`, `a,Aus,dus,",1820,Aus,`]
  expect mistakes_in(header + rows.join("\n")) == ["2: {ditto_message}"]
  expect mistakes_in(header + rows.reversed().join("\n")) == ["2: {ditto_message}"]
}

// This has a header and three rows, each of ten cells.
const sheet_with_notes = """
  shelf,{header.trim()},ruling_source,notes
  1,a,Aus,bus,Smith,1850,Aus,suppressed,Opinion 1,seen
  2,a,Aus,cus,Jones,1800,Aus,suppressed,Opinion 2,lost
  3,a,Aus,dus,Gray,1820,Aus,protected,Opinion 3,
  """

type Place = Int where 0 <= it < 40

table Ditto | typed: Str {
  bare      | `"`
  spaced    | "\" \t\u{a0}"
  indented  | ` "`
  pasted    | "\"\u{200b}\u{200e}"
  doubled   | `""`
}

fn expect_no_row_lost(dittos: [(Place, Ditto)]) {
  var cells: List<Text> = sheet_with_notes.replace("\n", ",").split(',').map(cell => "{cell}")
  for (place, ditto) in dittos { cells[place] = ditto.typed }
  for line_break in ["\n", "\r\n", "\n\n"] {
    text = cells.chunks(10).map(row => row.join(",")).join(line_break)
    expect not mistakes_in(text).is_empty()
      or parse(text).map(each => each.epithet) == ["bus", "cus", "dus"]
  }
}

test "wherever two ditto marks are, the records are refused or every row is read" {
  for ditto in Ditto.all {
    for second in 0..40 {
      for first in 0..second { expect_no_row_lost([(first, ditto), (second, :bare)]) }
    }
  }
}

// The one exception here is four marks at places 9, 10, 29 and 30, which the last test below has.
test "with any number of ditto marks, the records are refused or every row is read" (
  dittos: List<(Place, Ditto)>,
) {
  expect_no_row_lost(dittos)
}

table Piece | typed: Str | is_line_break: Bool {
  nothing   | ""         | false
  space     | " "        | false
  word      | "seen"     | false
  comma     | ","        | false
  lf        | "\n"       | true
  crlf      | "\r\n"     | true
}

test "a quoted cell or heading is refused for a ditto mark just when README.md says" {
  pieces = List.filled_by(3, _ => each(Piece.all))
  is_bad = pieces.any(piece => piece.is_line_break)
    and pieces.has(:comma)
    and pieces.first_where(piece => piece is not :nothing | :space) != :word
  quoted = "\"{pieces.map(piece => piece.typed).join("")}\""
  for (line, cell) in [(1, "shelf"), (2, "seen"), (3, "Opinion 2")] {
    expected: List<Text> = if is_bad { ["{line}: {ditto_message}"] } else { [] }
    expect mistakes_in(sheet_with_notes.replace(cell, quoted)) == expected
  }
}

// These two are the exceptions to rule 12 in NOTES.md.
test "a ditto mark with text after it is taken for an opening quote, and swallows a row" {
  rows = [`" again,Aus,cus,Jones,1800,Aus,`, `",Aus,dus,Gray,1820,Aus,`]
  expect parse(header + rows.join("\n")).map(each => each.epithet) == ["dus"]
}

test "ditto marks can join the header to the first row, unless a later row is left unjoined" {
  top = "shelf,{header.trim()},\"\n\",a,Aus,bus,Smith,1850,Aus,,seen\n"
  expect parse(top) == []
  expect mistakes_in(top + "2,a,Aus,cus,Jones,1800,Aus,,lost\n")
    == ["3: a row has a different number of cells than the header"]

  joined_pair = "2,a,Aus,cus,Jones,1800,Aus,,\"\n\",a,Aus,dus,Gray,1820,Aus,,lost\n"
  expect parse(top + joined_pair).map(each => each.epithet) == ["cus"]
}
