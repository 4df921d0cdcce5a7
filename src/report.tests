import ./main { checklist_text }
import ./samples { checklist_of, header }

test "no records make an empty checklist" {
  expect checklist_text(header)
    == "0 species from 0 names: 0 accepted, 0 undecided, 0 needing a new name.\n"
}

test "a name that loses to a protected homonym is told of the genus where both sit now" {
  text =
    checklist_of(header, ["1,Aus,albus,Adler,1800,Bus,", "2,Aus,albus,Brandt,1850,Bus,protected"])
  expect text.contains("That's another species, and both now sit in Bus.")
}

test "species are alphabetical whatever the capitals of their labels, and so are those flagged" {
  labels: List<Text> = [each("ant", "Ant"), each("moth", "MOTH"), each("wasp", "Wasp")]
  text = checklist_of(
    header,
    labels.reversed().map(label => "{label},Aus,bus,Smith,1758,Aus,suppressed"),
  )
  headings = labels.map(label => "Aus sp. [{label}]: NEEDS A NEW NAME")
  expect text.lines().filter(line => line.contains(" sp. ")).map(line => "{line.trim()}")
    == headings + headings
}

test "a protected name displaces homonyms in its own genus, and age decides between two" {
  text = checklist_of("{header.trim()},ruling_source\n", [
    "a,Aus,albus,Adler,1800,Aus,,",
    "b,Aus,albus,Brandt,1850,Aus,protected,Opinion 1",
    "b,Aus,serus,Castro,1860,Aus,protected,Opinion 2",
    "c,Aus,rufus,Dubois,1810,Bus,,",
    "d,Aus,rufus,Gray,1870,Aus,protected,Opinion 3",
  ])

  expect text == """
    Aus albus Brandt, 1850
        Accepted: protected by Opinion 1.
      = Aus serus Castro, 1860
          Synonym of Aus albus Brandt, 1850, which is also protected, and older: 1850 against 1860.

    Aus rufus Gray, 1870
        Accepted: protected by Opinion 3.

    Aus sp. [a]: NEEDS A NEW NAME
        None of its names is usable.
      = Aus albus Adler, 1800
          Homonym of Aus albus Brandt, 1850, which is protected by Opinion 1.
          That's another species, and both now sit in Aus.

    Bus rufus (Dubois, 1810)
        Described as Aus rufus.
        Accepted: its only name.

    4 species from 5 names: 3 accepted, 0 undecided, 1 needing a new name.
    For your attention:
      Aus sp. [a]: NEEDS A NEW NAME

    """
}
