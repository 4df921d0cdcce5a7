import ./records
import ./samples { header_with_grammar, mistakes_in }

fn mistakes_of(rows: [Str]) -> List<Text> { mistakes_in(header_with_grammar + rows.join("\n")) }

test "an adjective reaches each row that's spelled like one of its forms, above or below" {
  rows = [
    ",Aus,ni-ger,Smith,1800,Aus,,,",
    ",Bus,nigra,Smith,1800,Bus,,,niger/nigra/nig-rum",
    ",Cus,nigrum,Smith,1800,Cus,,,invariable",
    ",Dus,nigrus,Smith,1800,Dus,,,",
  ]

  expect records.parse(header_with_grammar + rows.join("\n")).map(name => name.epithet_key())
    == ["niger", "niger", "niger", "nigrus"]
}

test "an adjective can be given again, in either way" {
  expect mistakes_of([
    ",Aus,alba,Smith,1800,Aus,,,adjective",
    ",Bus,al-bum,Smith,1800,Bus,,,adjective",
    ",Cus,albus,Smith,1800,Cus,,,alb-us/alba/album",
  ]) == []
}

test "two adjectives can't share a form" {
  expect mistakes_of([
    "a,Aus,setifer,Smith,1800,Aus,,,setifer/setifera/setiferum",
    "c,Cus,setifera,Smith,1800,Cus,,,setifer/setifera/setiferum",
    "b,Bus,seti-ferus,Jones,1810,Bus,,,adjective",
  ])
    == [
      "4: grammar makes setifera a form of setiferus/setifera/setiferum, but line 2 makes it a form"
        + " of setifer/setifera/setiferum",
    ]
}

test "two adjectives can't have the same forms in another order" {
  expect mistakes_of([
    ",Aus,alba,Smith,1800,Aus,,,adjective",
    ",Bus,alba,Smith,1800,Bus,,,albus/album/alba",
  ])
    == [
      "3: grammar makes albus a form of albus/album/alba, but line 2 makes it a form of"
        + " albus/alba/album",
    ]
}

test "an ending doesn't hide a repeat or a look-alike, even in an invariable row" {
  grammar = each("", "invariable")
  first = "a,Aus,albus,Linnaeus,1758,Aus,suppressed,,"
  last = "b,Bus,album,Gray,1850,Bus,,,adjective"
  expect mistakes_of([first, "a,Aus,alba,L.,1758,Aus,,,{grammar}", last])
    == ["3: this has no ruling, but looks like the suppressed name on line 2"]
  expect mistakes_of([first, "a,Aus,alba,Linnaeus,1758,Aus,,,{grammar}", last])
    == ["3: this repeats the name on line 2"]
  expect mistakes_of([first, "a,Aus,alba,Linnaeus,1758,Aus,,,{grammar}"]) == []
}

test "mistakes of all kinds are in the order of their lines, with one for each row" {
  expect mistakes_of([
    "a,Aus,minor,Smith,1800,Aus,,,",
    "a,Aus,minus,Smith,1800,Aus,,,minor/minor/minus",
    "a,Bus,minus,Jones,1810,Bus,suppressed,,adjective",
    "b,Bus,minor,,1810,Bus,,,",
    "b,Bus,minor,Jones,1810,Bus,,,",
    "c,Cus",
  ])
    == [
      "3: this repeats the name on line 2",
      "4: grammar makes minus a form of minus/mina/minum, but line 3 makes it a form of"
        + " minor/minor/minus",
      "5: author is empty, but should be a name with no year, and no parentheses around it",
      "6: this has no ruling, but looks like the suppressed name on line 4",
      "7: a row has a different number of cells than the header",
    ]
}

test "a gender reaches each row of its current genus, and no other" {
  rows = [
    ",Cus,primus,Smith,1800,Aus,,,",
    ",Bus,secundus,Smith,1800,AUS,,feminine,",
    ",Aus,tertius,Smith,1800,Bus,,,",
  ]

  expect records.parse(header_with_grammar + rows.join("\n")).map(name => name.gender)
    == [:feminine, :feminine, none]
}

test "a genus can't have two genders" {
  expect mistakes_of([
    "a,Aus,albus,Smith,1800,Aus,,masculine,",
    "b,Bus,rufa,Jones,1810,Aus,,feminine,",
    "c,Bus,niger,Jones,1810,Aus,,masculine,",
  ]) == ["3: genus_gender is feminine, but line 2 makes Aus masculine"]
}
