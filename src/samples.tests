// Short ways for tests to make names, and to see why records are refused.
import ./dates
import ./names { Name }
import ./records

// Makes a name by Smith. The genus is "Aus", or "Aus>Bus" for a name that has moved to Bus.
pub fn name(genus: Str, epithet: Str, date: Str, species: Int = 1) -> Name {
  (original_genus, moved_to) = genus.cut('>')
  Name {
    species,
    species_id: "",
    epithet,
    author: "Smith",
    published: dates.parse(date) else panic("the test's date is valid"),
    original_genus,
    current_genus: moved_to else original_genus,
    ruling: none,
    ruling_source: "",
  }
}

pub fn protected(plain: Name) -> Name { Name { ..plain, ruling: :protected } }

pub fn suppressed(plain: Name) -> Name { Name { ..plain, ruling: :suppressed } }

pub const ditto_message =
  `a quoted cell runs over several lines and could hide a row; a ditto mark (") may be the cause`

pub fn mistakes_in(text: Str) -> List<Text> {
  _ = records.parse(text) catch records.Rejected { mistakes } {
    return mistakes.map(mistake => "{mistake.line}: {mistake.message}")
  }

  []
}
