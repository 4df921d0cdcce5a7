import server/scenarios { CommandResult, run_command }
import ./main { checklist_text }
import ./samples { checklist_of, header, mistakes_in, with_tool }

test "a suppressed name isn't accepted from a row that looks like it" with scenarios {
  rows = each(
    "a,Aus,bus,Linnaeus,1758,Aus,suppressed\na,Aus,bus,L.,1758,Aus,\n",
    "a,Aus,bus,Smith,1800-01,Aus,\na,Aus,bus,Smith,1800-03,Aus,suppressed\n",
    "a,Aus,bus,Smith,1800,Aus,suppressed\nb,Aus,bus,Smith,1800,Aus,\n",
  )

  with_tool(() => {
    outcome = run_command("", input: header + rows)
    expect (outcome.exit_code, outcome.stdout) == (1, "")
    expect outcome.stderr.starts_with("synonymy: line 3: ")
    expect outcome.stderr.contains("line 2") and outcome.stderr.contains("suppressed")
  })
}

test "a suppressed name isn't accepted from a row with its current genus as the original"
    with scenarios {
  rows = "a,Aus,bus,Smith,1800,Cus,suppressed\na,Cus,bus,Smith,1800,Cus,\n"
  with_tool(() => {
    expect run_command("", input: header + rows) == CommandResult {
      exit_code: 1,
      stderr: "synonymy: line 3: this has no ruling, but looks like the suppressed name on line 2\n",
    }
  })
}

test "a suppressed name can be near others in ways that leave no doubt" {
  text = checklist_of(header, [
    "a,Aus,bus,Smith,1800,Aus,suppressed",
    "a,Aus,eus,Clerck,1757,Aus,",
    "a,Aus,fus,Novak,2099-12-31,Aus,",
    "b,Aus,bus,Jones,1800,Aus,",
    "c,Aus,cus,Gray,1850-12-31,Aus,suppressed",
    "c,Aus,cus,Gray,1851-01-01,Aus,",
    "d,Aus,dus,Linnaeus,1775,Aus,suppressed",
    "d,Aus,dus,Fabricius,1775,Aus,protected",
  ])

  expect text == """
    Aus bus Jones, 1800
        Accepted: its only name.

    Aus cus Gray, 1851
        Accepted: its oldest usable name.
      = Aus cus Gray, 1850
          Suppressed by a ruling.

    Aus dus Fabricius, 1775
        Accepted: protected by a ruling.
      = Aus dus Linnaeus, 1775
          Suppressed by a ruling.

    Aus eus Clerck, 1757
        Accepted: its oldest usable name.
      = Aus bus Smith, 1800
          Suppressed by a ruling.
      = Aus fus Novak, 2099
          Synonym of Aus eus Clerck, 1757, which is older: 1757 against 2099-12-31.

    4 species from 8 names: 4 accepted, 0 undecided, 0 needing a new name.

    """
}

test "two species_ids tell apart names that share only their current genus" {
  input = "{header.trim()},notes\n"
    + "a,Aus,bus,Smith,1800,Cus,suppressed,\"Drawer 4,\nseen\"\n"
    + "b,Cus,bus,Smith,1800,Cus,,\"\nnot seen\"\n"

  expect checklist_text(input) == """
    Cus bus Smith, 1800
        Accepted: its only name.

    Cus sp. [a]: NEEDS A NEW NAME
        None of its names is usable.
      = Cus bus (Smith, 1800), described as Aus bus
          Suppressed by a ruling.

    2 species from 2 names: 1 accepted, 0 undecided, 1 needing a new name.
    For your attention:
      Cus sp. [a]: NEEDS A NEW NAME

    """
}

test "a look-alike is reported on the later line, whichever of the two is suppressed" {
  ruled = "1,Aus,bus,Smith,1758,Aus,suppressed\n"
  unruled = each(
    "2,Aus,bus,Smith,1758-03,Aus,\n",
    "1,Aus,bus,Sm.,unknown,Aus,\n",
    ",Aus,bus,Jones,1757..1758-01,Bus,\n",
  )

  expect mistakes_in(header + ruled + unruled)
    == ["3: this has no ruling, but looks like the suppressed name on line 2"]
  expect mistakes_in(header + unruled + ruled)
    == ["3: this is suppressed, but looks like the name on line 2, which has no ruling"]
}

test "rows from two original genera are told apart by label, author, year or a ruling" {
  second = each(
    "b,Cus,bus,Smith,1800,Cus,",
    "a,Cus,bus,Jones,1800,Cus,",
    "a,Cus,bus,Smith,1801,Cus,",
    "a,Cus,bus,Smith,1800,Cus,protected",
  )

  expect mistakes_in(header + "a,Aus,bus,Smith,1800,Cus,suppressed\n" + second).is_empty()
}

test "the first look-alike above a row is named, whichever genus they share" {
  same_origin = "1,Aus,bus,Jones,1758,Cus,suppressed\n"
  same_home = "1,Bus,bus,Smith,1758,Cus,suppressed\n"
  above = each(same_origin + same_home, same_home + same_origin)
  expect mistakes_in(header + above + "1,Aus,bus,Smith,1758,Cus,")
    == ["4: this has no ruling, but looks like the suppressed name on line 2"]
}

test "a refused look-alike can still be repeated, and a refused repeat can have a look-alike" {
  rows = [
    "1,Aus,bus,Linnaeus,1758,Aus,suppressed",
    "1,Aus,bus,L.,1758,Aus,",
    "1,Aus,bus,L.,1758,Aus,",
    "2,Aus,cus,Linnaeus,1758,Aus,",
    "2,Aus,cus,Linnaeus,1758,Aus,suppressed",
    "2,Aus,cus,L.,1758,Aus,",
  ]

  expect mistakes_in(header + rows.join("\n")) == [
    "3: this has no ruling, but looks like the suppressed name on line 2",
    "4: this repeats the name on line 3",
    "6: this repeats the name on line 5",
    "7: this has no ruling, but looks like the suppressed name on line 6",
  ]
}

test "a protected row is accepted, though it looks like a suppressed one" {
  text = checklist_of(header, [
    "a,Aus,bus,Smith,1800,Cus,suppressed",
    "a,Cus,bus,Smith,1800,Cus,protected",
  ])

  expect text == """
    Cus bus Smith, 1800
        Accepted: protected by a ruling.
      = Cus bus (Smith, 1800), described as Aus bus
          Suppressed by a ruling.

    1 species from 2 names: 1 accepted, 0 undecided, 0 needing a new name.

    """
}

test "a suppressed row is told of the first of its look-alikes" {
  rows = [
    "a,Bus,bus,Smith,1758,Cus,",
    "a,Aus,bus,Jones,1758,Cus,",
    "a,Aus,bus,Smith,1758,Cus,suppressed",
  ]

  expect mistakes_in(header + rows.join("\n"))
    == ["4: this is suppressed, but looks like the name on line 2, which has no ruling"]
}
