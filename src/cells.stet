// Reads the cells of one row as a name, without looking at any other row.
import ./adjectives { Adjective, Gender }
import ./dates
import ./names { Author, Name, Ruling }
import ./rows { Mistake, Record }
import ./sheets { Sheet }

// Reads the sheet's current row, or fails with the first mistake in it.
pub fn read_record(sheet: Sheet) -> Record {
  sheet.refuse_ditto_marks()

  var name = Name {
    species: 0,  // The register numbers it.
    species_id: sheet.cell("species_id"),
    original_genus: read_genus(sheet, "original_genus"),
    epithet: read_epithet(sheet),
    author: read_author(sheet),
    published: read_date(sheet),
    current_genus: read_genus(sheet, "current_genus"),
    ruling: read_ruling(sheet),
    ruling_source: sheet.optional_cell("ruling_source"),
    gender: read_gender(sheet),
  }

  grammar = sheet.optional_cell("grammar")
  if grammar.equals_no_case_ascii("invariable") {
    name.is_invariable = true
  } else if not grammar.is_empty() {
    name.adjective = Frozen.of(read_adjective(sheet, grammar, name.epithet))
  }

  Record { line: sheet.line(), name }
}

fn refusal(sheet: Sheet, column: Str, text: Str, expected: Str) -> Mistake {
  found = if text.is_empty() { "empty" } else { "\"{text}\"" }
  sheet.mistake("{column} is {found}, but should be {expected}")
}

// Scientific names are held to one spelling, or a homonym could hide behind a capital or an accent.
fn is_latin_word(text: Str) -> Bool { not text.is_empty() and text.bytes.all(b => b.is_letter()) }

fn read_genus(sheet: Sheet, column: Str) -> Text {
  text = sheet.cell(column)
  if not is_latin_word(text) {
    fail refusal(sheet, column, text, "one word of the letters a to z")
  }

  text[..1].upper_ascii() + text[1..].lower_ascii()
}

fn is_epithet(text: Str) -> Bool { text.split('-').all(word => is_latin_word(word)) }

fn read_epithet(sheet: Sheet) -> Text {
  text = sheet.cell("epithet")
  if not is_epithet(text) {
    fail refusal(sheet, "epithet", text, "one word of the letters a to z, such as leo or c-album")
  }

  text.lower_ascii()
}

fn read_author(sheet: Sheet) -> Author {
  text = sheet.cell("author")
  Author.of(text)
    else fail refusal(sheet, "author", text, "a name with no year, and no parentheses around it")
}

const date_forms = "like 1758, 1758-03, 1758-03-21, 1830..1835 or unknown, with years from"
  + " {dates.first_year} to {dates.last_year}"

fn read_date(sheet: Sheet) -> dates.Published {
  text = sheet.cell("date")
  dates.parse(text) else fail refusal(sheet, "date", text, date_forms)
}

fn read_ruling(sheet: Sheet) -> Ruling? {
  text = sheet.cell("ruling")
  if text.is_empty() and sheet.optional_cell("ruling_source").is_empty() { return none }
  ruling = Ruling.from_name(text.lower_ascii()) else fail refusal(
    sheet,
    "ruling",
    text,
    "suppressed or protected, if there's a ruling on this name",
  )
  ruling
}

fn read_gender(sheet: Sheet) -> Gender? {
  text = sheet.optional_cell("genus_gender")
  if text.is_empty() { return none }
  gender = Gender.from_name(text.lower_ascii())
    else fail refusal(sheet, "genus_gender", text, "masculine, feminine, neuter or empty")
  gender
}

fn read_adjective(sheet: Sheet, grammar: Str, epithet: Str) -> Adjective {
  if grammar.equals_no_case_ascii("adjective") {
    return adjectives.regular(epithet) else fail sheet.mistake(
      "grammar is \"{grammar}\", but the ending of {epithet} doesn't show how it changes,"
        + " so give the three forms, like niger/nigra/nigrum"
    )
  }

  forms = grammar.split('/').map(form => form.lower_ascii())
  if forms.size != 3 or not forms.all(form => is_epithet(form)) {
    fail refusal(
      sheet,
      "grammar",
      grammar,
      "adjective, invariable, three forms like niger/nigra/nigrum, or empty",
    )
  }

  adjective = Adjective(forms[0], forms[1], forms[2])
  if not adjective.has(epithet) {
    fail refusal(
      sheet,
      "grammar",
      grammar,
      "three forms that include this row's epithet, {epithet}",
    )
  }

  adjective
}
