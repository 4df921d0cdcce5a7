import ./records { parse }
import ./samples { chars_with, checklist_of, header, mistakes_in }

test "Turkish capitals don't split a species, and authors are printed as typed" {
  text = checklist_of(header, [
    "kırmızı,Aus,bus,Yıldırım,1990,Aus,",
    "KIRMIZI,Aus,cus,YILDIRIM,1995,Aus,",
    "izmir,Aus,dus,Smith,1800,Aus,",
    "İZMİR,Aus,eus,Jones,1820,Aus,",
  ])

  expect text == """
    Aus bus Yıldırım, 1990
        Accepted: its oldest usable name.
      = Aus cus YILDIRIM, 1995
          Synonym of Aus bus Yıldırım, 1990, which is older: 1990 against 1995.

    Aus dus Smith, 1800
        Accepted: its oldest usable name.
      = Aus eus Jones, 1820
          Synonym of Aus dus Smith, 1800, which is older: 1800 against 1820.

    2 species from 4 names: 2 accepted, 0 undecided, 0 needing a new name.

    """
}

test "Turkish capitals don't hide a look-alike" {
  rows = "a,Aus,bus,Yıldırım,1990,Aus,suppressed\nb,Aus,bus,YILDIRIM,1990,Aus,\n"
  expect mistakes_in(header + rows)
    == ["3: this has no ruling, but looks like the suppressed name on line 2"]
}

test "a label keeps its own kind of i where it's printed and put in order" {
  text = checklist_of(header, [
    "kıa,Aus,bus,Smith,1800,Aus,suppressed", "kiz,Aus,cus,Smith,1800,Aus,suppressed",
  ])
  expect text.ends_with("  Aus sp. [kiz]: NEEDS A NEW NAME\n  Aus sp. [kıa]: NEEDS A NEW NAME\n")
}

// Tries the two as labels and as authors, in each rule that compares those.
fn expect_judged(one: Str, other: Str, are_same: Bool) {
  names = parse("{header}{one},Aus,bus,Smith,1800,Aus,\n{other},Aus,cus,Smith,1800,Aus,")
  expect (names[0].species == names[1].species) == are_same

  refused_if_same: List<Text> = [
    "{one},Aus,bus,Smith,1800,Aus,\n{other},Aus,bus,Smith,1800,Aus,",
    "{one},Aus,bus,Smith,1800,Aus,suppressed\n{other},Aus,bus,Jones,1800,Aus,",
    "{one},Aus,bus,Smith,1800,Aus,suppressed\n{other},Bus,bus,Smith,1800,Aus,",
    "a,Aus,bus,{one},1800,Aus,\na,Aus,bus,{other},1800,Aus,",
    "a,Aus,bus,{one},1800,Aus,suppressed\nb,Aus,bus,{other},1800,Aus,",
    "a,Aus,bus,{one},1800,Aus,suppressed\na,Bus,bus,{other},1800,Aus,",
  ]

  for rows in refused_if_same { expect mistakes_in(header + rows).is_empty() != are_same }
}

test "a label or an author is the same in any capitals, for each letter that has them" {
  set_time_limit(120s)
  for letter in chars_with("Changes_When_Casemapped") {
    word = "k{letter}"
    for recased in [unicode.upper(word), unicode.lower(word), "k{unicode.title_char(letter)}"] {
      expect_judged(word, recased, are_same: true)
    }
  }
}

// Each row has the ways to type one letter, with spaces between them.
table Letter | ways: Str {
  i          | "i I ı İ I\u{307} i\u{307}"
  acute_i    | "í Í i\u{301} ı\u{301} İ\u{301}"
  i_over_dot | "ị Ị ı\u{323} İ\u{323} I\u{323}\u{307}"
  z          | "z Z"
  dotted_z   | "ż Ż z\u{307}"
  sigma      | "σ ς Σ"
}

test "two letters are the same in a label or an author just if they're one letter" {
  (one, other) = (each(Letter.all), each(Letter.all))
  for typed in one.ways.split(' ') {
    for retyped in other.ways.split(' ') {
      expect_judged("i{typed}", "İ{retyped}", are_same: one == other)
    }
  }
}

test "a label or an author is the same however each of its letters is typed" (
  letters: List<(Letter, u8, u8)>,
) {
  var one = "k", other = "K"
  for (letter, first, second) in letters {
    ways = letter.ways.split(' ').list()
    one.add(ways[Int(first) % ways.size])
    other.add(ways[Int(second) % ways.size])
  }

  expect_judged(one, other, are_same: true)
}
