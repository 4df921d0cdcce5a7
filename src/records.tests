import ./samples { name }

const header = "species_id,original_genus,epithet,author,date,current_genus,ruling\n"

fn mistakes_in(text: Str) -> List<Text> {
  _ = parse(text) catch Rejected { mistakes } {
    return mistakes.map(mistake => "{mistake.line}: {mistake.message}")
  }

  []
}

test "a row is read as a name, whatever its capitals and spaces" {
  expect parse(header + ", FELIS ,Leo,\u{a0}Smith ,1758,panthera,\n")
    == [name("Felis>Panthera", "leo", "1758", species: 2)]
}

test "a spreadsheet's export is read, with its own columns and empty rows" {
  names = parse(
    "\u{feff}Notes,Epithet,Author,Date,Original Genus,Current genus,Species ID,Ruling\r\n,,,,,,,\r\n"
      + "seen,c-album,\"Müller,\nSmith & Jones\",1758,Papilio,Polygonia,,\r\n"
  )

  expect names.map(each => each.citation()) == ["Polygonia c-album (Müller, Smith & Jones, 1758)"]
}

test "rows with one species_id are one species, and a row with none stands alone" {
  starts = ["lion,Aus,bus", ",Aus,cus", "LION,Aus,dus", ",Aus,fus", "tiger,Aus,eus"]
  rows = starts.map(start => "{start},Smith,1758,Aus,")
  expect parse(header + rows.join("\n")).map(each => each.species) == [2, 3, 2, 5, 6]
}

test "every bad row is reported, with its line" {
  rows = [
    ",Aus (Bus),cus,Smith,1758,Aus,",
    ",Aus,mülleri,Smith,1758,Aus,",
    ",Aus,bus,(Smith),1758,Aus,",
    ",Aus,bus,,1758,Aus,",
    ",Aus,bus,Smith,1758,Aus,",
    ",Aus,bus,Smith,1758-02-30,Aus,",
    ",Aus,bus,Smith,1758,,",
    ",Aus,bus,Smith\u{1b}[2J,1758,Aus,",
  ]

  expect mistakes_in(header + rows.join("\n")) == [
    `2: original_genus is "Aus (Bus)", but should be one word of the letters a to z`,
    `3: epithet is "mülleri", but should be one word of the letters a to z, such as leo or c-album`,
    `4: author is "(Smith)", but should be a name with no parentheses around it`,
    `5: author is empty, but should be a name with no parentheses around it`,
    `7: date is "1758-02-30", but should be like 1758, 1758-03, 1758-03-21, 1830..1835 or unknown`,
    `8: current_genus is empty, but should be one word of the letters a to z`,
    `9: author has a control character in it`,
  ]
}

test "an epithet can't be empty, or end in a hyphen" {
  expect mistakes_in(header + ",Aus,{each("", "-", "bus-", "bus cus")},Smith,1758,Aus,").size == 1
}

test "a species sits in one genus" {
  expect mistakes_in(header + "1,Aus,bus,Smith,1758,Aus,\n1,Aus,cus,Smith,1760,Bus,\n")
    == ["3: current_genus is Bus, but line 2 puts the same species in Aus"]
}

test "a name can't be listed twice, unless it's for two different species_ids" {
  (first, second) = each(("1", "1"), ("", ""), ("1", ""), ("", "1"))
  rows = "{first},Aus,bus,Smith,1758,Aus,\n{second},Aus,bus,SMITH,1758,Aus,suppressed\n"
  expect mistakes_in(header + rows) == ["3: this repeats the name on line 2"]
  expect mistakes_in(header + "1,Aus,bus,Smith,1758,Aus,\n2,Aus,bus,Smith,1758,Aus,\n").is_empty()
}

test "a missing column is named" {
  expect mistakes_in(header.replace("author,date", "autor"))
    == ["1: the header has no column for author, date"]
  expect mistakes_in("").size == 1
}

test "broken CSV is reported after the mistakes before it" {
  mistakes = mistakes_in(header + ",Aus,bus,,1758,Aus,\n,Aus,bus\n")
  expect mistakes.size == 2
  expect mistakes[1] == "3: a row has a different number of cells than the header"
}

const with_source =
  "ruling,ruling_source,species_id,original_genus,epithet,author,date,current_genus\n"

test "a ruling is read with its source" {
  names = parse(
    with_source + "Protected,Opinion 1,,Aus,bus,Smith,1758,Aus\nsuppressed,,,Aus,cus,Smith,1758,Aus"
  )
  expect names[0].is_protected() and names[0].ruling_source == "Opinion 1"
  expect names[1].is_suppressed() and names[1].ruling_source == ""
}

test "a ruling isn't dropped for a slip in its cell or its heading" {
  expect mistakes_in(
    with_source + "supressed,,,Aus,bus,Smith,1758,Aus\n,Opinion 1,,Aus,cus,Smith,1758,Aus"
  )
    == [
      `2: ruling is "supressed", but should be suppressed or protected, if there's a ruling on this name`,
      `3: ruling is empty, but should be suppressed or protected, if there's a ruling on this name`,
    ]

  expect mistakes_in(header.replace("ruling", "rulings"))
    == ["1: the header has no column for ruling"]
}
