import ./main { checklist_text }
import ./records { parse }
import ./samples { chars_with, example, example_checklist, header, header_with_source, mistakes_in }

test "an invisible character doesn't split a species, or join two" {
  split = parse(header + "lion,Aus,bus,Smith,1758,Aus,\nlion\u{200b},Aus,cus,Smith,1829,Aus,\n")
  expect split[0].species == split[1].species

  joined = parse(header + "\u{feff},Aus,bus,Smith,1758,Aus,\n\u{feff},Aus,cus,Smith,1829,Aus,\n")
  expect joined[0].species != joined[1].species
}

test "an invisible character doesn't hide a repeated name, or an author's parentheses" {
  rows = "1,Aus,bus,Linnaeus,1758,Aus,suppressed\n1,Aus,bus,Lin\u{ad}naeus,1758,Aus,\n"
  expect mistakes_in(header + rows) == ["3: this repeats the name on line 2"]
  expect mistakes_in(header + ",Aus,bus,\u{200b}(Smith),1758,Aus,\n").size == 1
}

// Every invisible character is tried, and every place has some. Those that turn text around are
// refused instead.
test "an invisible character anywhere in the records leaves the checklist as it was" {
  set_time_limit(120s)
  records = example + ",,,,,,,\n"
  harmless = chars_with("Default_Ignorable_Code_Point").filter(c => not c.is_unsafe_to_print())
  for turn in 0..max(records.size, harmless.size) {
    at = turn % records.size
    typed = "{records[..at]}{harmless[turn % harmless.size]}{records[at..]}"
    expect checklist_text(typed) == example_checklist
  }
}

test "a direction mark in a heading doesn't turn its column off" {
  marked = "{header.trim()},\u{202a}genus_gender\u{202c},grammar\u{200e}\n"
  cheetah = "cheetah,Felis,jubata,Schreber,1775,Acinonyx,,masculine,adjective\n"
  expect checklist_text(marked + cheetah) == """
    Acinonyx jubatus (Schreber, 1775)
        Described as Felis jubata.
        Accepted: its only name.

    1 species from 1 name: 1 accepted, 0 undecided, 0 needing a new name.

    """

  forms = "a,Aus,albus,Smith,1800,Aus,,,adjective\nb,Aus,alba,Jones,1850,Aus,,,adjective\n"
  expect checklist_text(marked + forms).contains("Aus sp. [b]: NEEDS A NEW NAME")
}

fn marks_and_controls() -> List<Char> {
  chars_with("Bidi_Control") + chars_with("Cc").filter(c => not c.is_space())
}

const every_column = "genus_gender,grammar,{header_with_source}"

const full_row =
  "masculine,adjective,protected,Opinion 1,cheetah,Felis,jubata,Schreber,1775,Acinonyx"

test "nothing invisible changes how a heading is read, wherever it is" {
  expected = parse(every_column + full_row)
  for invisible in marks_and_controls() + chars_with("Default_Ignorable_Code_Point") {
    headings = every_column.char_list().map(c => "{invisible}{c}").join("")
    expect parse(headings + full_row) == expected
    expect parse(headings.replace("_", " {invisible} ") + full_row) == expected
  }
}

test "white space in a heading is a space, even if it's a control character" {
  space = each("\t", "\u{b}", "\u{c}", "\u{85}", "\u{2028}")
  expect parse(every_column.replace("_", space) + full_row) == parse(every_column + full_row)
}

test "a mark or a control character doesn't hide a second column, and is refused in a cell" {
  for c in marks_and_controls() {
    expect mistakes_in("grammar{c},{every_column}") == ["1: two columns have the same name"]
    expect mistakes_in("{every_column}{c}{full_row}")
      == ["2: genus_gender has a control character in it"]
  }
}
