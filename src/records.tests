// Compares the reading of whole files with a plain model, which calls nothing of the program's.
import random
import unicode
import ./samples { header_with_source, mistakes_in }

// Each cell of a drawn row means one of a few things, and is typed in one of two ways.
table Label | plain: Str | odd: Str {
  blank     | ""         | " \u{a0}"
  lion      | "sea lion" | " SEA  Lion"
  moth      | "moth"     | "\"Moth\""
}

table Genus | plain: Str | odd: Str {
  aus       | "Aus"      | " aUS"
  bus       | "Bus"      | "bus "
}

table Epithet | plain: Str | odd: Str {
  albus       | "albus"    | "Al-bus"
  alba        | "alba"     | " A-LB-A"
}

table Writer | plain: Str      | odd: Str {
  smith      | "Smith & Jones" | "SMITH  &\tJones"
  muller     | "Müller"        | "mu\u{308}ller"
}

// `days` has a letter for each stretch of time that the date covers: a to c in 1758, and the rest
// in 1759.
table When  | plain: Str            | odd: Str                 | cited: Str     | days: Str {
  year      | "1758"                | "1758-01..1758-12-31"    | "1758"         | "abc"
  march     | "1758-03"             | "1758-03-01..1758-03"    | "1758"         | "b"
  winter    | "1758-12-31..1759-02" | "1758-12-31..1759-02-28" | "1758-1759"    | "cd"
  next_year | "1759"                | "1759..1759"             | "1759"         | "de"
  lost      | "unknown"             | "UNKNOWN"                | "date unknown" | "abcde"
}

table Decision | plain: Str            | odd: Str                | source: Str {
  no_ruling    | ","                   | " , "                   | ""
  suppressed   | "suppressed,"         | "Suppressed, "          | ""
  protected    | "protected,Opinion 1" | "PROTECTED, Opinion  1" | "Opinion 1"
}

data Naming { genus: Genus, epithet: Epithet, writer: Writer, when: When }
data Row { label: Label, naming: Naming, home: Genus, decision: Decision, is_odd: Bool }

fn Row.typed(self) -> Text {
  Naming { genus, epithet, writer, when } = @naming
  if @is_odd {
    "{@decision.odd},{@label.odd},{genus.odd},{epithet.odd},{writer.odd},{when.odd},{@home.odd}"
  } else {
    "{@decision.plain},{@label.plain},{genus.plain},{epithet.plain},{writer.plain},{when.plain},"
      + @home.plain
  }
}

fn Row.shares_label(self, other: Row) -> Bool { @label != :blank and @label == other.label }

fn Row.repeats(self, other: Row) -> Bool {
  Naming { ..@naming, when: other.naming.when } == other.naming
    and @naming.when.days.bytes.any(day => other.naming.when.days.has(day))
    and (@label == :blank or other.label == :blank or @label == other.label)
}

fn When.reaches_1758(self) -> Bool { @days.bytes.any(day => day <= 'c') }

fn When.reaches_1759(self) -> Bool { @days.bytes.any(day => day > 'c') }

fn Row.looks_like(self, other: Row) -> Bool {
  (mine, theirs) = (@naming, other.naming)
  are_two_species = @label != :blank and other.label != :blank and @label != other.label
  mine.epithet == theirs.epithet
    and ((mine.when.reaches_1758() and theirs.when.reaches_1758())
      or (mine.when.reaches_1759() and theirs.when.reaches_1759()))
    and ((mine.genus == theirs.genus and not (are_two_species and mine.writer != theirs.writer))
      or (@home == other.home and mine.writer == theirs.writer and not are_two_species))
}

fn Row.first_look_alike(self, rows: [Row], decision: Decision) -> Int? {
  rows.find_where(other => other.decision == decision and @looks_like(other))
}

// Compares each row with all of those above it. The header is line 1.
fn expected_mistakes(rows: [Row]) -> List<Text> {
  var mistakes = List<Text>(), kept = List<Int>()
  for at, row in rows {
    if rows.find_where(other => row.shares_label(other)) is some(first)
        and rows[first].home != row.home {
      mistakes.push(
        "{at + 2}: current_genus is {row.home.plain}, but line {first + 2} puts the same species"
          + " in {rows[first].home.plain}"
      )
    } else if kept.first_where(earlier => row.repeats(rows[earlier])) is some(earlier) {
      mistakes.push(
        if row.naming.when == rows[earlier].naming.when {
          "{at + 2}: this repeats the name on line {earlier + 2}"
        } else {
          "{at + 2}: this may repeat the name on line {earlier + 2}, since their dates overlap"
        }
      )
    } else {
      kept.push(at)
      if row.decision == :no_ruling
          and row.first_look_alike(rows[..at], :suppressed) is some(twin) {
        mistakes.push(
          "{at + 2}: this has no ruling, but looks like the suppressed name on line {twin + 2}"
        )
      }

      if row.decision == :suppressed
          and row.first_look_alike(rows[..at], :no_ruling) is some(twin) {
        mistakes.push(
          "{at + 2}: this is suppressed, but looks like the name on line {twin + 2}, which has no ruling"
        )
      }
    }
  }

  mistakes
}

fn expect_read_as_meant(rows: [Row]) {
  text = header_with_source + rows.map(row => row.typed()).join("\n")
  mistakes = expected_mistakes(rows)
  expect mistakes_in(text) == mistakes
  if not mistakes.is_empty() { return }

  names = parse(text)
  expect names.size == rows.size
  for at, row in rows {
    found = names[at]
    expect found.species_id.lower_ascii() == row.label.plain
    expect found.original_genus == row.naming.genus.plain
    epithet = row.naming.epithet
    expect found.epithet
      == if row.is_odd { epithet.odd.trim().lower_ascii() } else { epithet.plain }
    expect unicode.name_key(found.author) == unicode.name_key(row.naming.writer.plain)
    expect found.published.year() == row.naming.when.cited
    expect found.current_genus == row.home.plain
    expect found.is_suppressed() == (row.decision == :suppressed)
    expect found.is_protected() == (row.decision == :protected)
    expect found.ruling_source == row.decision.source
    for other in 0..at {
      expect (found.species == names[other].species) == row.shares_label(rows[other])
    }
  }
}

test "rows are grouped or refused by what they mean, however they're typed" (rows: List<Row>) {
  expect_read_as_meant(rows)
}

// Generated rows are seldom the same name, or one cell away from it.
fn nearly_alike_rows(edit rng: random.Rng) -> List<Row> {
  List.filled_by(2 + rng.below(3), _ => Row {
    label: Label.all[rng.below(3)],
    naming: Naming {
      genus: if rng.below(4) > 0 { :aus } else { :bus },
      epithet: if rng.below(4) > 0 { :albus } else { :alba },
      writer: if rng.below(4) > 0 { :muller } else { :smith },
      when: if rng.below(2) > 0 { :year } else { When.all[rng.below(When.all.size)] },
    },
    home: if rng.below(6) > 0 { :aus } else { :bus },
    decision: Decision.all[rng.below(3)],
    is_odd: rng.below(2) == 0,
  })
}

test "3,000 short lists of nearly alike rows are grouped or refused by what they mean" {
  var rng = random.new(1758)
  for _ in 0..3000 { expect_read_as_meant(nearly_alike_rows(edit rng)) }
}

// Returns the text of the rows in each of their orders.
fn orders_of(rows: [Row]) -> List<Text> {
  if rows.is_empty() { return [""] }
  var found = List<Text>()
  for at, row in rows {
    for rest in orders_of(rows[..at] + rows[at + 1..]) { found.push("{row.typed()}\n{rest}") }
  }

  found
}

test "rows are refused in all of their orders, or in none" {
  set_time_limit(120s)
  var rng = random.new(1757)
  for _ in 0..1000 {
    orders = orders_of(nearly_alike_rows(edit rng))
    refused = orders.filter(order => not mistakes_in(header_with_source + order).is_empty())
    expect refused.is_empty() or refused == orders
  }
}
