import ./main { checklist_text }
import ./samples { checklist_of, header }

test "no records make an empty checklist" {
  expect checklist_text(header)
    == "0 species from 0 names: 0 accepted, 0 undecided, 0 needing a new name.\n"
}

test "a name that loses to a protected homonym is told of the genus where both sit now" {
  text =
    checklist_of(header, ["1,Aus,albus,Adler,1800,Bus,", "2,Aus,albus,Brandt,1850,Bus,protected"])
  expect text.contains("That's another species, and both now sit in Bus.")
}

test "species are alphabetical whatever the capitals of their labels, and so are those flagged" {
  labels: List<Text> = [each("ant", "Ant"), each("moth", "MOTH"), each("wasp", "Wasp")]
  text = checklist_of(
    header,
    labels.reversed().map(label => "{label},Aus,bus,Smith,1758,Aus,suppressed"),
  )
  headings = labels.map(label => "Aus sp. [{label}]: NEEDS A NEW NAME")
  expect text.lines().filter(line => line.contains(" sp. ")).map(line => "{line.trim()}")
    == headings + headings
}
