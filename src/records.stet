// Reads the curator's records, which are CSV with a row for each name, and runs the checks between
// rows. `sheets` walks the CSV, and `cells` reads each row.
import ./cells
import ./lexicon
import ./names { Name }
import ./register { Register }
import ./rows { Mistake, Record }
import ./rules
import ./sheets { Sheet }

// The records can't be used. This holds every mistake that was found, and not just the first.
pub data Rejected { mistakes: List<Mistake> }

pub fn parse(text: Str) -> List<Name> {
  claim if succeeds { rules.is_catalog(result) }
  claim if succeeds { rules.has_one_grammar(result) }
  claim terminates

  // No two rows can be compared until all are read, since the last may give their adjective.
  var mistakes = List<Mistake>()
  var rows = read_rows(text, edit mistakes)
  mistakes.append(lexicon.share(edit rows))

  var known = Register.expecting(rows)
  spec shared = rows
  for row in take rows {
    invariant every added in known.names {
      any each in shared { added == Name { ..each.name, species: added.species } }
    }

    Record { line, name } = take row
    known.add(name, line) catch mistake { mistakes.push(mistake) }
  }

  if not mistakes.is_empty() {
    // A row is reported for the first mistake that was found in it.
    mistakes.sort_by(mistake => mistake.line)
    mistakes.dedup_by(mistake => mistake.line)
    fail Rejected { mistakes }
  }

  known.into_names()
}

// Returns the rows that are sound on their own, and adds a mistake for each of the others.
fn read_rows(text: Str, edit mistakes: List<Mistake>) -> List<Record> {
  var rows = List<Record>()
  {
    var sheet = Sheet(text)
    while sheet.next() {
      decreases sheet.unread_size()

      rows.push(cells.read_record(sheet)) catch mistake { mistakes.push(mistake) }
    }
  } catch mistake {
    // Nothing can be read below a bad header or broken CSV, so this mistake is the last.
    mistakes.push(mistake)
  }

  rows
}
