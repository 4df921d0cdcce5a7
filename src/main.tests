// The command as a whole: its input, its exit codes and --genus.
import shlex
import tasks
import server/scenarios { CommandResult, run_command, start_command }
import ./samples { example, example_checklist, header, header_with_grammar, with_tool }

test "the example is read from a file or from standard input" with scenarios {
  with_tool(() => {
    expected = CommandResult { stdout: example_checklist }
    expect run_command("example.csv") == expected
    expect run_command("", input: example) == expected
    expect run_command("-", input: example) == expected
  })
}

test "mistakes are reported, and no checklist is printed" with scenarios {
  with_tool(() => {
    rows = "1,Aus,bus,Smith,1758,Aus,\n1,Aus,bus,Smith,1758,Aus,\n1,Aus,cus,Smith,1760,Bus,\n"
    expect run_command("", input: header + rows) == CommandResult {
      exit_code: 1,
      stderr: "synonymy: line 3: this repeats the name on line 2\n"
        + "synonymy: line 4: current_genus is Bus, but line 2 puts the same species in Aus\n",
    }

    expect run_command("", input: [0xfc])
      == CommandResult { exit_code: 1, stderr: "synonymy: the records must be saved as UTF-8\n" }
  })
}

test "a missing file or a wrong command line exits with 2" with scenarios {
  with_tool(() => {
    expect run_command("x")
      == CommandResult { exit_code: 2, stderr: "synonymy: \"x\": no such file or folder\n" }
    expect run_command("example.csv example.csv").exit_code == 2
    help = run_command("--help").stdout
    expect ["species_id", "genus_gender", "grammar"].all(column => help.contains(column))
    expect help.contains("--genus NAME")
  })
}

test "a reader that goes away ends the tool with 141" with scenarios {
  with_tool(() => {
    process = start_command("example.csv")
    process.close_output()
    expect process.wait_for_exit(1m) == 141
  })
}

// Changes one byte of the example, or cuts it off there.
test "damaged records are read or refused, with no panic or hang" (position: u16, new_byte: u8?) {
  var input = copy example.bytes
  index = Int(position) % input.size
  if new_byte is some(byte) { input[index] = byte } else { input.truncate(index) }
  _ = tasks.isolated(limits: tasks.Limits { cpu: :total(1s), memory: 1 << 28 }, () => {
    checklist_text(input.utf8_lossy()) catch records.Rejected { .. } { "" }
  })
}

const cats_and_moth = header_with_grammar + """
  tiger,Felis,tigris,Linnaeus,1758,PANTHERA,,,
  lion,Leo,africanus,Brehm,1829,Panthera,,,
  sand,Felis,margarita,Loche,1858,Felis,,,
  lion,Felis,leo,Linnaeus,1758,Panthera,,,
  moth,Fictum,vetitum,Moreau,1805,Fictum,suppressed,,

  """

test "--genus lists one genus's species with all of their names, whatever its capitals"
    with scenarios {
  genus = each("panthera", "Panthera", "pANTHERA")
  stdout = """
    Panthera leo (Linnaeus, 1758)
        Described as Felis leo.
        Accepted: its oldest usable name.
      = Panthera africanus (Brehm, 1829), described as Leo africanus
          Synonym of Panthera leo (Linnaeus, 1758), which is older: 1758 against 1829.

    Panthera tigris (Linnaeus, 1758)
        Described as Felis tigris.
        Accepted: its only name.

    2 species from 3 names: 2 accepted, 0 undecided, 0 needing a new name.

    """

  with_tool(() => {
    expect run_command("--genus {genus}", input: cats_and_moth) == CommandResult { stdout }
  })
}

test "--genus works on a file, and leaves out the species that have moved away" with scenarios {
  stdout = """
    Felis margarita Loche, 1858
        Accepted: its only name.

    1 species from 1 name: 1 accepted, 0 undecided, 0 needing a new name.

    """

  with_tool(() => {
    scenarios.write_file("names.csv", cats_and_moth)
    expect run_command("--genus Felis names.csv") == CommandResult { stdout }
    expect run_command("names.csv --genus Felis") == CommandResult { stdout }
  })
}

test "with --genus, the totals, the list for attention and the unchecked endings are its alone" {
  input = header_with_grammar + """
    a,Aus,vagus,Adler,1850,Aus,,,adjective
    a,Aus,exactus,Brandt,1850-06,Aus,,,
    b,Aus,vetitus,Moreau,1805,Aus,suppressed,,
    c,Bus,rufus,Gray,1820,Bus,suppressed,,adjective
    cheetah,Felis,jubata,Schreber,1775,Acinonyx,,masculine,adjective
    """

  expect checklist_text(input, "Aus") == """
    Aus sp. [a]: UNDECIDED
        The dates are too vague to settle this. It needs closer dates or a ruling.
      ? Aus vagus Adler, 1850
          In contention: dated 1850.
      ? Aus exactus Brandt, 1850
          In contention: dated 1850-06.

    Aus sp. [b]: NEEDS A NEW NAME
        None of its names is usable.
      = Aus vetitus Moreau, 1805
          Suppressed by a ruling.

    2 species from 3 names: 0 accepted, 1 undecided, 1 needing a new name.
    For your attention:
      Aus sp. [a]: UNDECIDED
      Aus sp. [b]: NEEDS A NEW NAME
    Endings not checked, since no gender is given for: Aus.

    """

  expect checklist_text(input, "Acinonyx") == """
    Acinonyx jubatus (Schreber, 1775)
        Described as Felis jubata.
        Accepted: its only name.

    1 species from 1 name: 1 accepted, 0 undecided, 0 needing a new name.

    """
}

test "with --genus, a homonym or an adjective still counts if its row is in another genus" {
  input = header_with_grammar + """
    a,Aus,albus,Adler,1800,Bus,,,adjective
    b,Aus,alba,Brandt,1850,Aus,,neuter,
    """

  expect checklist_text(input, "Aus") == """
    Aus sp. [b]: NEEDS A NEW NAME
        None of its names is usable.
      = Aus album Brandt, 1850, described as Aus alba
          Homonym of Bus albus (Adler, 1800), which is older: 1800 against 1850.
          That's another species, and both were described in Aus.

    1 species from 1 name: 0 accepted, 0 undecided, 1 needing a new name.
    For your attention:
      Aus sp. [b]: NEEDS A NEW NAME

    """
}

test "a genus where no species sits is named as it was typed, and exits with 2" with scenarios {
  genus = each("Panth", "Leo", "pantherA2", "Panthéra", "Felis,Panthera")
  input = each(cats_and_moth, header)
  with_tool(() => {
    expect run_command("--genus {genus}", input: input) == CommandResult {
      exit_code: 2,
      stderr: "synonymy: no species sits in the genus \"{genus}\"\n",
    }
  })
}

test "NAME is repeated with its quotes and backslashes, and what's unsafe is escaped once"
    with scenarios {
  (genus, shown) = each(
    (`"Panthera"`, `"Panthera"`),
    (`Aus\bus`, `Aus\bus`),
    (`{"Aus"}`, `{"Aus"}`),
    ("Aus\r", `Aus\x0d`),
    ("Aus\nBus", `Aus\x0aBus`),
    ("\u{1b}[31mAus", `\x1b[31mAus`),
    ("\u{202e}Aus", `\xe2\x80\xaeAus`),
  )

  with_tool(() => {
    expect run_command(shlex.join(["--genus", genus]), input: cats_and_moth) == CommandResult {
      exit_code: 2,
      stderr: "synonymy: no species sits in the genus \"{shown}\"\n",
    }
  })
}

test "a mistake is reported whichever genus is asked for" with scenarios {
  genus = each("Panthera", "Felis", "Leo")
  input = cats_and_moth.replace("1858", "1588")
  with_tool(() => {
    outcome = run_command("--genus {genus}", input: input)
    expect (outcome.exit_code, outcome.stdout) == (1, "")
    expect outcome.stderr.starts_with("synonymy: line 4: ")
    expect outcome == run_command("", input: input)
  })
}

test "--genus needs exactly one NAME" with scenarios {
  options = each("--genus", "--genus=", "--genus Felis --genus Panthera")
  with_tool(() => {
    outcome = run_command("example.csv {options}")
    expect (outcome.exit_code, outcome.stdout) == (2, "")
    expect outcome.stderr.contains("--genus")
  })
}
