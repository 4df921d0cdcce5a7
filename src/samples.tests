// What the tests share: short ways to make names and records, and to see what becomes of them.
import unicode
import server/scenarios
import ./dates
import ./main { checklist_text }
import ./names { Name }
import ./records

const columns = "species_id,original_genus,epithet,author,date,current_genus,ruling"

pub const header = "{columns}\n"
pub const header_with_grammar = "{columns},genus_gender,grammar\n"

// The columns are in another order here.
pub const header_with_source =
  "ruling,ruling_source,species_id,original_genus,epithet,author,date,current_genus\n"

const example_bytes: [u8] = embed "../test/example.csv"
const example_checklist_bytes: [u8] = embed "../test/example.txt"

pub const example = text_of(example_bytes)
pub const example_checklist = text_of(example_checklist_bytes)

fn text_of(bytes: [u8]) -> Text { bytes.utf8() else panic("the example is UTF-8") }

// In the scene, `run_command` runs the real main on a simulated machine that has example.csv.
pub fn with_tool(scene: fn()) {
  scenarios.run(main.main, autostart: false, files: [("example.csv", example)], scene)
}

// Makes a name by Smith. The genus is "Aus", or "Aus>Bus" for a name that has moved to Bus.
pub fn name(genus: Str, epithet: Str, date: Str, species: Int = 1) -> Name {
  (original_genus, moved_to) = genus.cut('>')
  Name {
    species,
    species_id: "",
    epithet,
    author: "Smith",
    published: dates.parse(date) else panic("the test's date is valid"),
    original_genus,
    current_genus: moved_to else original_genus,
    ruling: none,
    ruling_source: "",
  }
}

pub fn protected(plain: Name) -> Name { Name { ..plain, ruling: :protected } }

pub fn suppressed(plain: Name) -> Name { Name { ..plain, ruling: :suppressed } }

pub fn mistakes_in(text: Str) -> List<Text> {
  _ = records.parse(text) catch records.Rejected { mistakes } {
    return mistakes.map(mistake => "{mistake.line}: {mistake.message}")
  }

  []
}

pub fn checklist_of(header_row: Str, rows: [Text]) -> Text {
  checklist_text(header_row + rows.join("\n"))
}

// Returns each character that has this Unicode property.
pub fn chars_with(property: Str) -> List<Char> {
  ranges = unicode.property_ranges(property) else panic("Unicode has it")
  var found = List<Char>()
  for at in 0..ranges.size by 2 {
    for code in ranges[at]..=ranges[at + 1] {
      found.push(Char.of(u32(code)) else panic("it's a character"))
    }
  }

  found
}
