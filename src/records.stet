// Reads the curator's records, which are CSV with a row for each name.
import csv
import unicode
import ./dates
import ./names { Author, Name, Ruling }
import ./register { BadRow, Register }
import ./rules

pub data Mistake { line: Int, message: Text }

// The records can't be used. This holds every mistake that was found, and not just the first.
pub data Rejected { mistakes: List<Mistake> }

// `ruling` is required even if it's empty, or a slip in its heading would drop every ruling.
const required_columns: List<Text> = [
  "species_id", "original_genus", "epithet", "author", "date", "current_genus", "ruling",
]

pub fn parse(text: Str) -> List<Name> {
  claim if succeeds { rules.is_catalog(result) }

  var known = Register(), mistakes = List<Mistake>()
  {
    var reader = open(text)
    while reader.next() {
      if reader.row.all(cell => tidy(cell).is_empty()) { continue }
      known.add(read_name(reader), reader.line) catch BadRow { message } {
        mistakes.push(Mistake { line: reader.line, message })
      }
    }
  } catch csv.ParseError { line, kind } {
    // The rows after broken CSV can't be told apart, so this is the last mistake to be reported.
    mistakes.push(Mistake { line, message: "{kind.message()}" })
  }

  if not mistakes.is_empty() { fail Rejected { mistakes } }
  known.into_names()
}

fn open(text: Str) -> csv.Reader {
  var reader = csv.named_reader(text, ',')
  reader.rename_columns(heading => tidy(heading).replace(" ", "_").lower_ascii())
  missing = required_columns.filter(column => not reader.names.has(column))
  if not missing.is_empty() {
    message = "the header has no column for {missing.join(", ")}"
    fail Rejected { mistakes: [Mistake { line: reader.line, message }] }
  }

  reader
}

fn read_name(reader: csv.Reader) -> Name {
  Name {
    species: 0,  // The register numbers it.
    species_id: cell(reader, "species_id"),
    original_genus: read_genus(reader, "original_genus"),
    epithet: read_epithet(reader),
    author: read_author(reader),
    published: read_date(reader),
    current_genus: read_genus(reader, "current_genus"),
    ruling: read_ruling(reader),
    ruling_source: read_ruling_source(reader),
  }
}

// Returns the text as it looks, with single spaces. What the curator can't see mustn't decide
// anything. A mark that turns text around does change its look, so that's left for `cell` to
// refuse.
fn tidy(typed: Str) -> Text {
  var visible = ""
  for c in typed.chars {
    if not unicode.is_default_ignorable(c) or c.is_unsafe_to_print() { visible.push_char(c) }
  }

  unicode.words(visible).join(" ")
}

// Returns the cell tidied, so that it's safe to print on one line.
fn cell(reader: csv.Reader, column: Str) -> Text {
  typed = reader.get(column) else panic("the header was checked for this column")
  text = tidy(typed)
  if text.chars.any(c => c.is_unsafe_to_print()) {
    fail BadRow { message: "{column} has a control character in it" }
  }

  text
}

fn refusal(column: Str, text: Str, expected: Str) -> BadRow {
  found = if text.is_empty() { "empty" } else { "\"{text}\"" }
  BadRow { message: "{column} is {found}, but should be {expected}" }
}

// Scientific names are held to one spelling, or a homonym could hide behind a capital or an accent.
fn is_latin_word(text: Str) -> Bool { not text.is_empty() and text.bytes.all(b => b.is_letter()) }

fn read_genus(reader: csv.Reader, column: Str) -> Text {
  text = cell(reader, column)
  if not is_latin_word(text) { fail refusal(column, text, "one word of the letters a to z") }
  text[..1].upper_ascii() + text[1..].lower_ascii()
}

fn read_epithet(reader: csv.Reader) -> Text {
  text = cell(reader, "epithet")
  if not text.split('-').all(word => is_latin_word(word)) {
    fail refusal("epithet", text, "one word of the letters a to z, such as leo or c-album")
  }

  text.lower_ascii()
}

fn read_author(reader: csv.Reader) -> Author {
  text = cell(reader, "author")
  Author.of(text)
    else fail refusal("author", text, "a name with no year, and no parentheses around it")
}

fn read_date(reader: csv.Reader) -> dates.Published {
  text = cell(reader, "date")
  dates.parse(text)
    else fail refusal("date", text, "like 1758, 1758-03, 1758-03-21, 1830..1835 or unknown")
}

fn read_ruling(reader: csv.Reader) -> Ruling? {
  text = cell(reader, "ruling")
  if text.is_empty() and read_ruling_source(reader).is_empty() { return none }
  ruling = Ruling.from_name(text.lower_ascii())
    else fail refusal("ruling", text, "suppressed or protected, if there's a ruling on this name")
  ruling
}

fn read_ruling_source(reader: csv.Reader) -> Text {
  if reader.names.has("ruling_source") { cell(reader, "ruling_source") } else { "" }
}
