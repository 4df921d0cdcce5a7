// Reads the curator's records, which are CSV with a row for each name.
import csv
import time { Date }
import unicode
import ./dates
import ./names { Author, Name, Ruling }

pub data Mistake { line: Int, message: Text }

// The records can't be used. This holds every mistake that was found, and not just the first.
pub data Rejected { mistakes: List<Mistake> }

type BadRow { message: Text }

// `ruling` is required even if it's empty, or a slip in its heading would drop every ruling.
const required_columns: List<Text> = [
  "species_id", "original_genus", "epithet", "author", "date", "current_genus", "ruling",
]

// What the rows so far have said, which a later row has to agree with.
type Register {
  names: List<Name> = [],
  species_by_id: Map<Text, FirstRow> = Map(),
  mentions_by_name: Map<Identity, List<Mention>> = Map(),
}

type FirstRow { line: Int, current_genus: Text }
type Mention { line: Int, species: Int? }

// What makes two rows the same name. A date counts by the days that it means, however it's written.
data Identity { genus: Text, epithet: Text, author: Text, earliest: Date, latest: Date }

fn identity_of(name: Name) -> Identity {
  Identity {
    genus: name.original_genus,
    epithet: name.epithet,
    author: unicode.name_key(name.author),
    earliest: name.published.earliest,
    latest: name.published.latest,
  }
}

pub fn parse(text: Str) -> List<Name> {
  var register = Register {}, mistakes = List<Mistake>()
  {
    var reader = open(text)
    while reader.next() {
      if reader.row.all(cell => unicode.trim(cell).is_empty()) { continue }
      register.add(read_name(reader), reader.line) catch BadRow { message } {
        mistakes.push(Mistake { line: reader.line, message })
      }
    }
  } catch csv.ParseError { line, kind } {
    // The rows after broken CSV can't be told apart, so this is the last mistake to be reported.
    mistakes.push(Mistake { line, message: "{kind.message()}" })
  }

  if not mistakes.is_empty() { fail Rejected { mistakes } }
  take register.names
}

fn open(text: Str) -> csv.Reader {
  var reader = csv.named_reader(text, ',')
  reader.rename_columns(heading => unicode.words(heading).join("_").lower_ascii())
  missing = required_columns.filter(column => not reader.names.has(column))
  if not missing.is_empty() {
    message = "the header has no column for {missing.join(", ")}"
    fail Rejected { mistakes: [Mistake { line: reader.line, message }] }
  }

  reader
}

// A species is numbered by the line of its first row, so each name starts as a species of its own.
fn read_name(reader: csv.Reader) -> Name {
  Name {
    species: reader.line,
    species_id: cell(reader, "species_id"),
    original_genus: read_genus(reader, "original_genus"),
    epithet: read_epithet(reader),
    author: read_author(reader),
    published: read_date(reader),
    current_genus: read_genus(reader, "current_genus"),
    ruling: read_ruling(reader),
    ruling_source: read_ruling_source(reader),
  }
}

fn Register.add(edit self, take name: Name, line: Int) {
  if not name.species_id.is_empty() { name.species = @join_species(name, line) }
  @refuse_repeat(name, line)
  @names.push(name)
}

// A second row for a name could get it accepted despite a ruling in the first. An author may have
// given one name to two species at once, but then two species_ids have to say so.
fn Register.refuse_repeat(edit self, name: Name, line: Int) {
  mention = Mention { line, species: if name.species_id.is_empty() { none } else { name.species } }
  edit mentions = @mentions_by_name.get_or_insert(identity_of(name), [])
  for earlier in mentions {
    if earlier.species is none or mention.species is none or earlier.species == mention.species {
      fail BadRow { message: "this repeats the name on line {earlier.line}" }
    }
  }

  mentions.push(mention)
}

// Returns the number of the species that the name's species_id stands for.
fn Register.join_species(edit self, name: Name, line: Int) -> Int {
  first = @species_by_id.get_or_insert(unicode.name_key(name.species_id), FirstRow {
    line,
    current_genus: name.current_genus,
  })

  if first.current_genus != name.current_genus {
    fail BadRow {
      message: "current_genus is {name.current_genus}, but line {first.line} puts the same species"
        + " in {first.current_genus}",
    }
  }

  first.line
}

// Returns the cell with its whitespace tidied, so that it's safe to print on one line.
fn cell(reader: csv.Reader, column: Str) -> Text {
  typed = reader.get(column) else panic("the header was checked for this column")
  text = unicode.words(typed).join(" ")
  if text.chars.any(c => c.is_unsafe_to_print()) {
    fail BadRow { message: "{column} has a control character in it" }
  }

  text
}

fn refusal(column: Str, text: Str, expected: Str) -> BadRow {
  found = if text.is_empty() { "empty" } else { "\"{text}\"" }
  BadRow { message: "{column} is {found}, but should be {expected}" }
}

// Scientific names are held to one spelling, or a homonym could hide behind a capital or an accent.
fn is_latin_word(text: Str) -> Bool { not text.is_empty() and text.bytes.all(b => b.is_letter()) }

fn read_genus(reader: csv.Reader, column: Str) -> Text {
  text = cell(reader, column)
  if not is_latin_word(text) { fail refusal(column, text, "one word of the letters a to z") }
  text[..1].upper_ascii() + text[1..].lower_ascii()
}

fn read_epithet(reader: csv.Reader) -> Text {
  text = cell(reader, "epithet")
  if not text.split('-').all(word => is_latin_word(word)) {
    fail refusal("epithet", text, "one word of the letters a to z, such as leo or c-album")
  }

  text.lower_ascii()
}

fn read_author(reader: csv.Reader) -> Author {
  text = cell(reader, "author")
  Author.of(text) else fail refusal("author", text, "a name with no parentheses around it")
}

fn read_date(reader: csv.Reader) -> dates.Published {
  text = cell(reader, "date")
  dates.parse(text)
    else fail refusal("date", text, "like 1758, 1758-03, 1758-03-21, 1830..1835 or unknown")
}

fn read_ruling(reader: csv.Reader) -> Ruling? {
  text = cell(reader, "ruling")
  if text.is_empty() and read_ruling_source(reader).is_empty() { return none }
  ruling = Ruling.from_name(text.lower_ascii())
    else fail refusal("ruling", text, "suppressed or protected, if there's a ruling on this name")
  ruling
}

fn read_ruling_source(reader: csv.Reader) -> Text {
  if reader.names.has("ruling_source") { cell(reader, "ruling_source") } else { "" }
}
