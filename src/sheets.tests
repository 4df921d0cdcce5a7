import ./main { checklist_text }
import ./records { parse }
import ./samples { example, example_checklist, header, header_with_source, mistakes_in }

test "a spreadsheet's export is read, with its own columns and empty rows" {
  top = "\u{feff}Notes,Epithet,Author,Date,Original Genus,Current genus,Species ID,Ruling\r\n"
    + ",,,,,,,\r\n"
  names = parse(top + "seen,c-album,\"Müller,\nSmith & Jones\",1758,Papilio,Polygonia,,\r\n")
  expect names.map(each => each.citation()) == ["Polygonia c-album (Müller, Smith & Jones, 1758)"]

  untidy = "seen, C-Album ,\"Müller,\nSmith  & Jones\",1830..1835-06,PAPILIO,polygonia,,\r\n"
  expect checklist_text(top + untidy) == """
    Polygonia c-album (Müller, Smith & Jones, 1830-1835)
        Described as Papilio c-album.
        Accepted: its only name.

    1 species from 1 name: 1 accepted, 0 undecided, 0 needing a new name.

    """
}

test "a missing column is named" {
  expect mistakes_in(header.replace("author,date", "autor"))
    == ["1: the header has no column for author, date"]
  expect mistakes_in("").size == 1
}

test "columns that aren't used may share a heading" {
  rows = "Remarks,Remarks,{header}seen,lost,,Aus,bus,Smith,1758,Aus,\n"
  expect mistakes_in(rows) == []
}

test "a column that's used can't be there twice" {
  column = each(header_with_source.trim().split(',').list())
  again = each(column, column.upper_ascii().replace("_", " "))
  expect mistakes_in("{again},{header_with_source}") == ["1: two columns have the same name"]
}

test "broken CSV is reported after the mistakes before it" {
  mistakes = mistakes_in(header + ",Aus,bus,,1758,Aus,\n,Aus,bus\n")
  expect mistakes.size == 2
  expect mistakes[1] == "3: a row has a different number of cells than the header"
}

table Extra  | heading: Str {
  remarks    | "Remarks"
  lower_case | "remarks"
  untitled   | ""
  near_miss  | "ruling date"
}

// Each extra column is put in at a drawn place, with a cell that would matter if it were read.
test "unused columns leave the example's checklist as it was" (extras: List<(Extra, u8)>) {
  var rows = example.lines().map(line => line.split(',').list())
  for (extra, place) in extras {
    at = Int(place) % (rows[0].size + 1)
    for i, edit row in rows {
      row.insert(at, if i == 0 { extra.heading } else { "suppressed" })
    }
  }

  expect checklist_text(rows.map(row => row.join(",")).join("\n")) == example_checklist
}

test "the rows above broken CSV are still compared with each other" {
  rows = [
    "a,Aus,bus,Smith,1758,Aus,suppressed",
    ",Aus,bus,SMITH,1758-03,Aus,",
    "b,Aus,cus",
  ]

  expect mistakes_in(header + rows.join("\n")) == [
    "3: this may repeat the name on line 2, since their dates overlap",
    "4: a row has a different number of cells than the header",
  ]
}
