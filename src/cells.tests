import ./records { parse }
import ./samples { checklist_of, header, header_with_source, mistakes_in, name }

test "a row is read as a name, whatever its capitals and spaces" {
  expect parse(header + ", FELIS ,Leo,\u{a0}Smith ,1758,panthera,\n")
    == [name("Felis>Panthera", "leo", "1758", species: 0)]
}

test "every bad row is reported, with its line" {
  rows = [
    ",Aus (Bus),cus,Smith,1758,Aus,",
    ",Aus,mülleri,Smith,1758,Aus,",
    ",Aus,bus,(Smith),1758,Aus,",
    ",Aus,bus,,1758,Aus,",
    ",Aus,bus,Smith,1758,Aus,",
    ",Aus,bus,Smith,1758-02-30,Aus,",
    ",Aus,bus,Smith,1758,,",
    ",Aus,bus,Smith\u{1b}[2J,1758,Aus,",
    "\u{202e}12,Aus,cus,Smith,1758,Aus,",
  ]

  expect mistakes_in(header + rows.join("\n")) == [
    `2: original_genus is "Aus (Bus)", but should be one word of the letters a to z`,
    `3: epithet is "mülleri", but should be one word of the letters a to z, such as leo or c-album`,
    `4: author is "(Smith)", but should be a name with no year, and no parentheses around it`,
    `5: author is empty, but should be a name with no year, and no parentheses around it`,
    `7: date is "1758-02-30", but should be like 1758, 1758-03, 1758-03-21, 1830..1835 or unknown,`
      + " with years from 1757 to 2099",
    `8: current_genus is empty, but should be one word of the letters a to z`,
    `9: author has a control character in it`,
    `10: species_id has a control character in it`,
  ]
}

test "a mistyped year is refused, with the years that are allowed" {
  date = each("1185", "8115", "1815..2100", "1815..1185")
  mistakes = mistakes_in(header + "a,Aus,bus,Smith,{date},Aus,\na,Aus,cus,Jones,1800,Aus,\n")
  expect mistakes == [
    "2: date is \"{date}\", but should be like 1758, 1758-03, 1758-03-21, 1830..1835 or unknown,"
      + " with years from 1757 to 2099",
  ]
}

test "an author can't bring a year, or wide parentheses" {
  author = each("Smith, 1758", "Smith (1758)", "（Smith）")
  expect mistakes_in(header + ",Aus,bus,\"{author}\",1758,Aus,").size == 1
}

test "an epithet can't be empty, or end in a hyphen" {
  expect mistakes_in(header + ",Aus,{each("", "-", "bus-", "bus cus")},Smith,1758,Aus,").size == 1
}

// The cell is built from the parts of a whole citation, as it might be copied from a catalog.
test "a citation has just the date's year, and parentheses around it only if the species moved" {
  author = each("Smith", "d'Orbigny & Müller", "Smith (J. E.)", "[Denis]", "Smith 3rd")
  year = each("", ", 1801", " 1801a", " (1801)", "1801", ", [1801]: 12", "，１８０１")
  (left, right) = each(("", ""), ("(", ")"), ("（", "）"), ("﹙", "﹚"))
  home = each("Aus", "Bus")
  rows: List<Text> = [",Aus,bus,\"{left}{author}{year}{right}\",1758,{home},"]
  if year != "" or left != "" {
    expect checklist_of(header, rows) fails records.Rejected { .. }
  } else {
    expect checklist_of(header, rows).lines()[0]
      == if home == "Aus" { "Aus bus {author}, 1758" } else { "Bus bus ({author}, 1758)" }
  }
}

test "a ruling is read with its source" {
  names = parse(
    header_with_source
      + "Protected,Opinion 1,,Aus,bus,Smith,1758,Aus\nsuppressed,,,Aus,cus,Smith,1758,Aus"
  )
  expect names[0].is_protected() and names[0].ruling_source == "Opinion 1"
  expect names[1].is_suppressed() and names[1].ruling_source == ""
}

test "a ruling isn't dropped for a slip in its cell or its heading" {
  expect mistakes_in(
    header_with_source + "supressed,,,Aus,bus,Smith,1758,Aus\n,Opinion 1,,Aus,cus,Smith,1758,Aus"
  )
    == [
      `2: ruling is "supressed", but should be suppressed or protected, if there's a ruling on this name`,
      `3: ruling is empty, but should be suppressed or protected, if there's a ruling on this name`,
    ]

  expect mistakes_in(header.replace("ruling", "rulings"))
    == ["1: the header has no column for ruling"]
}
