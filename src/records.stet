// Reads the curator's records, which are CSV with a row for each name.
import csv
import unicode
import ./adjectives { Adjective, Gender }
import ./dates
import ./lexicon
import ./names { Author, Name, Ruling }
import ./register { Register }
import ./rows { Mistake, Record }
import ./rules

// The records can't be used. This holds every mistake that was found, and not just the first.
pub data Rejected { mistakes: List<Mistake> }

// `ruling` is required even if it's empty, or a slip in its heading would drop every ruling.
const required_columns: List<Text> = [
  "species_id", "original_genus", "epithet", "author", "date", "current_genus", "ruling",
]

const optional_columns: List<Text> = ["ruling_source", "genus_gender", "grammar"]

// This keeps the headings itself, since `csv.named_reader` won't let unused columns share one.
type Sheet { reader: csv.Reader, headings: List<Text> }

pub fn parse(text: Str) -> List<Name> {
  claim if succeeds { rules.is_catalog(result) }
  claim if succeeds { rules.has_one_grammar(result) }
  claim terminates

  // No two rows can be compared until all are read, since the last may give their adjective.
  var mistakes = List<Mistake>()
  var rows = read_rows(text, edit mistakes)
  mistakes.append(lexicon.share(edit rows))

  var suppressed_epithets = Set<Text>()
  for row in rows {
    if row.name.is_suppressed() { suppressed_epithets.add(row.name.epithet_key()) }
  }

  var known = Register(suppressed_epithets)
  spec shared = rows
  for row in take rows {
    invariant every each in shared { known.expects(each.name) }
    invariant every added in known.names {
      any each in shared { added == Name { ..each.name, species: added.species } }
    }

    Record { line, name } = take row
    known.add(name, line) catch mistake { mistakes.push(mistake) }
  }

  if not mistakes.is_empty() {
    // A row is reported for the first mistake that was found in it.
    mistakes.sort_by(mistake => mistake.line)
    mistakes.dedup_by(mistake => mistake.line)
    fail Rejected { mistakes }
  }

  known.into_names()
}

// Returns the rows that are sound on their own, and adds a mistake for each of the others.
fn read_rows(text: Str, edit mistakes: List<Mistake>) -> List<Record> {
  var rows = List<Record>()
  {
    var sheet = Sheet(text)
    while sheet.next() {
      decreases sheet.unread_size()

      rows.push(read_row(sheet)) catch mistake { mistakes.push(mistake) }
    }
  } catch mistake {
    // Nothing can be read below a bad header or broken CSV, so this mistake is the last.
    mistakes.push(mistake)
  }

  rows
}

fn read_row(sheet: Sheet) -> Record {
  sheet.refuse_ditto_marks()
  Record { line: sheet.line(), name: read_name(sheet) }
}

// Reads the header, and fails if it has a mistake.
fn Sheet.new(text: Str) -> Sheet {
  var sheet = Sheet { reader: csv.reader(text, ','), headings: [] }
  if sheet.advance() {
    sheet.headings = sheet.reader.row.map(heading => read_heading(heading))
  }

  sheet.refuse_ditto_marks()

  for column in required_columns + optional_columns {
    if sheet.headings.count(heading => heading == column) > 1 {
      fail sheet.mistake("two columns have the same name")
    }
  }

  missing = required_columns.filter(column => not sheet.headings.has(column))
  if not missing.is_empty() {
    fail sheet.mistake("the header has no column for {missing.join(", ")}")
  }

  sheet
}

// A heading is never printed, so it can lose the marks and controls that a cell is refused for.
fn read_heading(typed: Str) -> Text {
  visible = unicode.split_where(typed, c => is_invisible(c)).join("")
  unicode.words(visible).join("_").lower_ascii()
}

// Moves to the next row that isn't empty, or returns false if there's none. It fails if the CSV is
// broken, and then the rows below can't be told apart.
fn Sheet.next(edit self) -> Bool {
  claim if succeeds and result { @unread_size() < (old self).unread_size() }

  while @advance() {
    invariant @unread_size() <= (old self).unread_size()

    if @reader.row.size != @headings.size {
      // Ditto marks in two columns leave the wrong number of cells, and are the better explanation.
      @refuse_ditto_marks()
      fail @mistake("a row has a different number of cells than the header")
    }

    if @reader.row.any(cell => not tidy(cell).is_empty()) { return true }
  }

  false
}

fn Sheet.advance(edit self) -> Bool {
  @reader.next() catch e { fail Mistake { line: e.line, message: "{e.kind.message()}" } }
}

spec fn Sheet.unread_size(self) -> Int { @reader.remaining().size }

fn Sheet.line(self) -> Int { @reader.line }

fn Sheet.mistake(self, take message: Text) -> Mistake { Mistake { line: @line(), message } }

fn Sheet.refuse_ditto_marks(self) {
  if @reader.row.any(cell => may_hide_a_row(cell)) {
    fail @mistake(
      `a quoted cell runs over several lines and could hide a row; a ditto mark (") may be the cause`
    )
  }
}

const line_breaks = ascii_set("\r\n")
const cell_ends = ascii_set(",\r\n")

// CSV reads all that's between two ditto marks as one quoted cell. That begins with the comma or
// the line break that was meant to end the first mark's cell.
fn may_hide_a_row(cell: Str) -> Bool {
  if not cell.has(',') or cell.bytes.find_in(line_breaks) is none { return false }
  cell.split_in(cell_ends).first() is some(start)
    and start.chars.all(c => c.is_space() or is_invisible(c))
}

// Direction marks are among the characters that Unicode calls ignorable. White space isn't.
fn is_invisible(c: Char) -> Bool {
  unicode.is_default_ignorable(c) or (unicode.category(c) == :control and not c.is_space())
}

fn read_name(sheet: Sheet) -> Name {
  var name = Name {
    species: 0,  // The register numbers it.
    species_id: cell(sheet, "species_id"),
    original_genus: read_genus(sheet, "original_genus"),
    epithet: read_epithet(sheet),
    author: read_author(sheet),
    published: read_date(sheet),
    current_genus: read_genus(sheet, "current_genus"),
    ruling: read_ruling(sheet),
    ruling_source: optional_cell(sheet, "ruling_source"),
    gender: read_gender(sheet),
  }

  grammar = optional_cell(sheet, "grammar")
  if grammar.equals_no_case_ascii("invariable") {
    name.is_invariable = true
  } else if not grammar.is_empty() {
    name.adjective = Frozen.of(read_adjective(sheet, grammar, name.epithet))
  }

  name
}

// Returns the text as it looks, with single spaces. What the curator can't see mustn't decide
// anything. A mark that turns text around does change its look, so that's left for `cell` to
// refuse.
fn tidy(typed: Str) -> Text {
  var visible = ""
  for c in typed.chars {
    if not unicode.is_default_ignorable(c) or c.is_unsafe_to_print() { visible.push_char(c) }
  }

  unicode.words(visible).join(" ")
}

// Returns the cell tidied, so that it's safe to print on one line.
fn cell(sheet: Sheet, column: Str) -> Text {
  at = sheet.headings.find(column) else panic("the header was checked for this column")
  text = tidy(sheet.reader.row[at])
  if text.chars.any(c => c.is_unsafe_to_print()) {
    fail sheet.mistake("{column} has a control character in it")
  }

  text
}

fn optional_cell(sheet: Sheet, column: Str) -> Text {
  if sheet.headings.has(column) { cell(sheet, column) } else { "" }
}

fn refusal(sheet: Sheet, column: Str, text: Str, expected: Str) -> Mistake {
  found = if text.is_empty() { "empty" } else { "\"{text}\"" }
  sheet.mistake("{column} is {found}, but should be {expected}")
}

// Scientific names are held to one spelling, or a homonym could hide behind a capital or an accent.
fn is_latin_word(text: Str) -> Bool { not text.is_empty() and text.bytes.all(b => b.is_letter()) }

fn read_genus(sheet: Sheet, column: Str) -> Text {
  text = cell(sheet, column)
  if not is_latin_word(text) {
    fail refusal(sheet, column, text, "one word of the letters a to z")
  }

  text[..1].upper_ascii() + text[1..].lower_ascii()
}

fn is_epithet(text: Str) -> Bool { text.split('-').all(word => is_latin_word(word)) }

fn read_epithet(sheet: Sheet) -> Text {
  text = cell(sheet, "epithet")
  if not is_epithet(text) {
    fail refusal(sheet, "epithet", text, "one word of the letters a to z, such as leo or c-album")
  }

  text.lower_ascii()
}

fn read_author(sheet: Sheet) -> Author {
  text = cell(sheet, "author")
  Author.of(text)
    else fail refusal(sheet, "author", text, "a name with no year, and no parentheses around it")
}

const date_forms = "like 1758, 1758-03, 1758-03-21, 1830..1835 or unknown, with years from"
  + " {dates.first_year} to {dates.last_year}"

fn read_date(sheet: Sheet) -> dates.Published {
  text = cell(sheet, "date")
  dates.parse(text) else fail refusal(sheet, "date", text, date_forms)
}

fn read_ruling(sheet: Sheet) -> Ruling? {
  text = cell(sheet, "ruling")
  if text.is_empty() and optional_cell(sheet, "ruling_source").is_empty() { return none }
  ruling = Ruling.from_name(text.lower_ascii()) else fail refusal(
    sheet,
    "ruling",
    text,
    "suppressed or protected, if there's a ruling on this name",
  )
  ruling
}

fn read_gender(sheet: Sheet) -> Gender? {
  text = optional_cell(sheet, "genus_gender")
  if text.is_empty() { return none }
  gender = Gender.from_name(text.lower_ascii())
    else fail refusal(sheet, "genus_gender", text, "masculine, feminine, neuter or empty")
  gender
}

fn read_adjective(sheet: Sheet, grammar: Str, epithet: Str) -> Adjective {
  if grammar.equals_no_case_ascii("adjective") {
    return adjectives.regular(epithet) else fail sheet.mistake(
      "grammar is \"{grammar}\", but the ending of {epithet} doesn't show how it changes,"
        + " so give the three forms, like niger/nigra/nigrum"
    )
  }

  forms = grammar.split('/').map(form => form.lower_ascii())
  if forms.size != 3 or not forms.all(form => is_epithet(form)) {
    fail refusal(
      sheet,
      "grammar",
      grammar,
      "adjective, invariable, three forms like niger/nigra/nigrum, or empty",
    )
  }

  adjective = Adjective(forms[0], forms[1], forms[2])
  if not adjective.has(epithet) {
    fail refusal(
      sheet,
      "grammar",
      grammar,
      "three forms that include this row's epithet, {epithet}",
    )
  }

  adjective
}
