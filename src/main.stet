// synonymy [--genus NAME] [FILE]
//
// Reads naming records from the file, or from standard input, and prints a checklist of species.
import cli
import io
import system
import ./checklist
import ./names
import ./records
import ./report
import ./rows { Mistake }

// Prints a checklist of species from a CSV file of naming records, or from standard input.
//
// The columns are species_id, original_genus, epithet, author, date, current_genus and ruling, and
// there may be a ruling_source. Rows with the same species_id are names for the same species. A
// date is like 1758, 1758-03, 1758-03-21, 1830..1835 or unknown, with years from 1757 to 2099. A
// ruling is suppressed, protected or empty.
//
// Two more optional columns make adjectives agree with their genus. genus_gender is masculine,
// feminine, neuter or empty, for the row's current genus. grammar is adjective for a regular one
// (-us, -a, -um or -is, -e, but not -ae, -ra or -rum), three forms like niger/nigra/nigrum for any
// other, invariable if this row's epithet never changes, or empty. One row gives a gender or an
// adjective for the whole file, and an adjective's forms count as one epithet.
//
// With --genus, the whole file is still checked for mistakes and homonyms, but only that genus is
// listed and counted. NAME is one whole genus, in any capitals. If no species sits in it, the exit
// code is 2.
data Options {
  file: cli.FileOrDash?,
  genus: GenusName?,  // list only the species whose current_genus is NAME
}

Options is cli.Cli { file as "FILE", genus as "--genus NAME" }

type GenusName = Text where not it.is_empty(), "can't be empty"

// No species sits in this genus, which is spelled as it was typed.
pub data EmptyGenus { genus: Text }

const exit_bad_records: u8 = 1
const exit_unreadable: u8 = 2
const exit_empty_genus: u8 = 2
const exit_output_lost: u8 = 3

fn read_input(options: Options) -> List<u8> {
  path = if options.file is some(file) { file.path() } else { none }
  io.reader_or_stdin(path).read_all()
}

pub fn checklist_text(input: Str, only_genus: Text? = none) -> Text {
  var all_names = records.parse(input)
  names.sort(edit all_names)
  genus = only_genus else return report.render(checklist.build(all_names))

  entries = checklist.build_genus(all_names, genus)
  if entries.is_empty() { fail EmptyGenus { genus } }
  report.render(entries)
}

fn report_mistakes(mistakes: [Mistake]) -> u8 {
  for mistake in mistakes {
    io.print_error("synonymy: line {mistake.line}: {mistake.message}")
  }

  exit_bad_records
}

pub fn main() -> u8 {
  options = cli.read<Options>("synonymy", reject_repeats: true) catch e { return cli.report(e) }
  bytes = read_input(options) catch e { return io.report(exit_unreadable, "synonymy: {e}") }
  input = bytes.utf8()
    else return io.report(exit_bad_records, "synonymy: the records must be saved as UTF-8")

  output = checklist_text(input, options.genus) catch e {
    return match e {
      records.Rejected { mistakes } => report_mistakes(mistakes)
      EmptyGenus { genus } => io.report(
        exit_empty_genus,
        system.unquoted_line("synonymy: no species sits in the genus \"{genus}\""),
      )
    }
  }

  io.with_stdout(add => add(output)) catch e {
    return io.report(exit_output_lost, "synonymy: the checklist is incomplete: {e}")
  }

  0
}
