// These tests run the real main on a simulated machine.
import tasks
import server/scenarios { CommandResult, run_command, start_command }

const example: [u8] = embed "../test/example.csv"
const example_checklist: [u8] = embed "../test/example.txt"

const header = "species_id,original_genus,epithet,author,date,current_genus,ruling\n"

fn text_of(bytes: [u8]) -> Text { bytes.utf8() else panic("the example is UTF-8") }

fn with_tool(scene: fn()) {
  scenarios.run(main, autostart: false, files: [("example.csv", text_of(example))], scene)
}

test "the example is read from a file or from standard input" with scenarios {
  with_tool(() => {
    expected = CommandResult { stdout: text_of(example_checklist) }
    expect run_command("example.csv") == expected
    expect run_command("", input: example) == expected
    expect run_command("-", input: example) == expected
  })
}

test "no records make an empty checklist" {
  expect checklist_text(header)
    == "0 species from 0 names: 0 accepted, 0 undecided, 0 needing a new name.\n"
}

test "mistakes are reported, and no checklist is printed" with scenarios {
  with_tool(() => {
    rows = "1,Aus,bus,Smith,1758,Aus,\n1,Aus,bus,Smith,1758,Aus,\n1,Aus,cus,Smith,1760,Bus,\n"
    expect run_command("", input: header + rows) == CommandResult {
      exit_code: 1,
      stderr: "synonymy: line 3: this repeats the name on line 2\n"
        + "synonymy: line 4: current_genus is Bus, but line 2 puts the same species in Aus\n",
    }

    expect run_command("", input: [0xfc])
      == CommandResult { exit_code: 1, stderr: "synonymy: the records must be saved as UTF-8\n" }
  })
}

test "a missing file or a wrong command line exits with 2" with scenarios {
  with_tool(() => {
    expect run_command("x")
      == CommandResult { exit_code: 2, stderr: "synonymy: \"x\": no such file or folder\n" }
    expect run_command("example.csv example.csv").exit_code == 2
    expect run_command("--help").stdout.contains("species_id")
  })
}

test "a reader that goes away ends the tool with 141" with scenarios {
  with_tool(() => {
    process = start_command("example.csv")
    process.close_output()
    expect process.wait_for_exit(1m) == 141
  })
}

// Changes one byte of the example, or cuts it off there.
test "damaged records are read or refused, with no panic or hang" (position: u16, new_byte: u8?) {
  var input = copy example
  index = Int(position) % input.size
  if new_byte is some(byte) { input[index] = byte } else { input.truncate(index) }
  _ = tasks.isolated(limits: tasks.Limits { cpu: :total(1s), memory: 1 << 28 }, () => {
    checklist_text(input.utf8_lossy()) catch records.Rejected { .. } { "" }
  })
}
