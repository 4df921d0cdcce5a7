// Walks a CSV file one row at a time, and finds each cell by its column's heading.
import csv
import unicode
import ./invisible
import ./rows { Mistake }

// `ruling` is required even if it's empty, or a slip in its heading would drop every ruling.
const required_columns: List<Text> = [
  "species_id", "original_genus", "epithet", "author", "date", "current_genus", "ruling",
]

const optional_columns: List<Text> = ["ruling_source", "genus_gender", "grammar"]

// This keeps the headings itself, since `csv.named_reader` won't let unused columns share one.
pub type Sheet { reader: csv.Reader, headings: List<Text> }

// Reads the header, and fails if it has a mistake.
pub fn Sheet.new(text: Str) -> Sheet {
  var sheet = Sheet { reader: csv.reader(text, ','), headings: [] }
  if sheet.advance() {
    sheet.headings = sheet.reader.row.map(heading => read_heading(heading))
  }

  sheet.refuse_ditto_marks()

  for column in required_columns + optional_columns {
    if sheet.headings.count(heading => heading == column) > 1 {
      fail sheet.mistake("two columns have the same name")
    }
  }

  missing = required_columns.filter(column => not sheet.headings.has(column))
  if not missing.is_empty() {
    fail sheet.mistake("the header has no column for {missing.join(", ")}")
  }

  sheet
}

fn read_heading(typed: Str) -> Text {
  unicode.words(invisible.drop_all(typed)).join("_").lower_ascii()
}

// Moves to the next row that isn't empty, or returns false if there's none. It fails if the CSV is
// broken, and then the rows below can't be told apart.
pub fn Sheet.next(edit self) -> Bool {
  claim if succeeds and result { @unread_size() < (old self).unread_size() }

  while @advance() {
    invariant @unread_size() <= (old self).unread_size()

    if @reader.row.size != @headings.size {
      // Ditto marks in two columns leave the wrong number of cells, and are the better explanation.
      @refuse_ditto_marks()
      fail @mistake("a row has a different number of cells than the header")
    }

    if @reader.row.any(cell => not cell_text(cell).is_empty()) { return true }
  }

  false
}

fn Sheet.advance(edit self) -> Bool {
  @reader.next() catch e { fail Mistake { line: e.line, message: "{e.kind.message()}" } }
}

pub spec fn Sheet.unread_size(self) -> Int { @reader.remaining().size }

pub fn Sheet.line(self) -> Int { @reader.line }

pub fn Sheet.mistake(self, take message: Text) -> Mistake { Mistake { line: @line(), message } }

// Returns the current row's cell, which is safe to print on one line.
pub fn Sheet.cell(self, column: Str) -> Text {
  at = @headings.find(column) else panic("the header was checked for this column")
  text = cell_text(@reader.row[at])
  if text.chars.any(c => c.is_unsafe_to_print()) {
    fail @mistake("{column} has a control character in it")
  }

  text
}

pub fn Sheet.optional_cell(self, column: Str) -> Text {
  if @headings.has(column) { @cell(column) } else { "" }
}

// Returns the cell as it looks, with single spaces.
fn cell_text(typed: Str) -> Text { unicode.words(invisible.drop_harmless(typed)).join(" ") }

pub fn Sheet.refuse_ditto_marks(self) {
  if @reader.row.any(cell => may_hide_a_row(cell)) {
    fail @mistake(
      `a quoted cell runs over several lines and could hide a row; a ditto mark (") may be the cause`
    )
  }
}

const line_breaks = ascii_set("\r\n")
const cell_ends = ascii_set(",\r\n")

// CSV reads all that's between two ditto marks as one quoted cell. That begins with the comma or
// the line break that was meant to end the first mark's cell.
fn may_hide_a_row(cell: Str) -> Bool {
  if not cell.has(',') or cell.bytes.find_in(line_breaks) is none { return false }
  cell.split_in(cell_ends).first() is some(start)
    and invisible.drop_all(start).chars.all(c => c.is_space())
}
