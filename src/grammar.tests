// How the grammar and genus_gender cells are read, and what they do to a checklist. lexicon.tests
// covers how they reach other rows, and adjectives.tests the forms themselves.
import ./adjectives { Adjective }
import ./records { parse }
import ./samples { checklist_of, header, header_with_grammar, mistakes_in }

fn row_with_grammar(epithet: Str, grammar: Str) -> Text {
  "{header_with_grammar},Aus,{epithet},Smith,1758,Aus,,,{grammar}\n"
}

test "grammar is read whatever its capitals, hyphens and invisible characters" {
  grammar = each(" Adjective ", "adjec\u{ad}tive", "ALBUS/a-lba/Al-bum")
  found = parse(row_with_grammar("Al-ba", grammar))[0]
  expect found.adjective == Frozen.of(Adjective("albus", "alba", "album"))
  expect not found.is_invariable
}

test "an invariable row gives no adjective, and nor does an empty cell" {
  grammar = each("Invariable", " ")
  found = parse(row_with_grammar("alba", grammar))[0]
  expect found.adjective is none
  expect found.is_invariable == (grammar == "Invariable")
}

test "an adjective whose ending doesn't give its forms is asked for them" {
  expect mistakes_in(row_with_grammar("nigra", "adjective")) == [
    `2: grammar is "adjective", but the ending of nigra doesn't show how it changes, so give the`
      + " three forms, like niger/nigra/nigrum",
  ]
}

test "three forms have to include the row's own" {
  expect mistakes_in(row_with_grammar("nigra", "ruber/rubra/rubrum")) == [
    `2: grammar is "ruber/rubra/rubrum", but should be three forms that include this row's`
      + " epithet, nigra",
  ]
}

test "any other grammar is a bad cell" {
  grammar = each(
    "noun",
    "nigra",
    "adjec-tive",
    "niger/nigra",
    "niger/nigra/",
    "niger/nigra/nigrum/nigri",
    "niger /nigra/nigrum",
    "niger-/nigra/nigrum",
    "niger/nigra/nigrüm",
  )

  expect mistakes_in(row_with_grammar("nigra", grammar)) == [
    "2: grammar is \"{grammar}\", but should be adjective, invariable, three forms like"
      + " niger/nigra/nigrum, or empty",
  ]
}

test "a gender is read whatever its capitals, and anything else is a bad cell" {
  start = "Genus gender,{header}"
  expect parse("{start} NEUTER\u{200b},,Aus,bus,Smith,1758,Aus,")[0].gender == :neuter
  expect mistakes_in("{start}m,,Aus,bus,Smith,1758,Aus,")
    == [`2: genus_gender is "m", but should be masculine, feminine, neuter or empty`]
}

test "neither grammar nor genus_gender can be there twice" {
  twice = each("Grammar,grammar", "Genus gender,genus_gender")
  expect mistakes_in("{twice},{header}") == ["1: two columns have the same name"]
}

test "two forms of an adjective are homonyms" {
  text = checklist_of(header_with_grammar, [
    "a,Aus,albus,Smith,1800,Aus,,,adjective",
    "b,Aus,alba,Jones,1810,Aus,,,{each("", "adjective", "invariable")}",
  ])

  expect text.contains("  = Aus alba Jones, 1810\n      Homonym of Aus albus Smith, 1800, which")
}

test "an adjective takes the gender of its current genus" {
  text = checklist_of(header_with_grammar, [
    "marten,Mustela,americanus,Turton,1806,Martes,,feminine,adjective",
    "cheetah,Felis,guttata,Hermann,1804,Acinonyx,,,Adjective",
    "cheetah,Felis,jubata,Schreber,1775,Acinonyx,,Masculine,adjective",
    "tern,Sterna,nigra,Linnaeus,1758,Chlidonias,,masculine,niger/nigra/nigrum",
    "martin,Hirundo,urbica,Linnaeus,1758,Delichon,,neuter,adjective",
    "stonechat,Motacilla,torquata,Linnaeus,1766,Saxicola,,,adjective",
    "whinchat,Motacilla,rubetra,Linnaeus,1758,Saxicola,,masculine,",
  ])

  expect text == """
    Acinonyx jubatus (Schreber, 1775)
        Described as Felis jubata.
        Accepted: its oldest usable name.
      = Acinonyx guttatus (Hermann, 1804), described as Felis guttata
          Synonym of Acinonyx jubatus (Schreber, 1775), which is older: 1775 against 1804.

    Chlidonias niger (Linnaeus, 1758)
        Described as Sterna nigra.
        Accepted: its only name.

    Delichon urbicum (Linnaeus, 1758)
        Described as Hirundo urbica.
        Accepted: its only name.

    Martes americana (Turton, 1806)
        Described as Mustela americanus.
        Accepted: its only name.

    Saxicola rubetra (Linnaeus, 1758)
        Described as Motacilla rubetra.
        Accepted: its only name.

    Saxicola torquatus (Linnaeus, 1766)
        Described as Motacilla torquata.
        Accepted: its only name.

    6 species from 7 names: 6 accepted, 0 undecided, 0 needing a new name.

    """
}

test "each name agrees with its own genus, and species are in the order of their headings" {
  text = checklist_of(header_with_grammar, [
    "a,Aus,alba,Smith,1800,Aus,,,",
    "b,Bus,album,Jones,1820,Aus,,,",
    "b,Bus,viride,Gray,1840,Aus,,masculine,adjective",
    "d,Aus,albipes,Novak,1850,Aus,,,",
    "c,Aus,albus,Brandt,1830,Bus,,neuter,adjective",
  ])

  expect text == """
    Aus albipes Novak, 1850
        Accepted: its only name.

    Aus albus Smith, 1800
        Described as Aus alba.
        Accepted: its only name.

    Aus viridis (Gray, 1840)
        Described as Bus viride.
        Accepted: its oldest usable name.
      = Aus albus (Jones, 1820), described as Bus album
          Homonym of Aus albus Smith, 1800, which is older: 1800 against 1820.
          That's another species, and both now sit in Aus.

    Bus sp. [c]: NEEDS A NEW NAME
        None of its names is usable.
      = Bus album (Brandt, 1830), described as Aus albus
          Homonym of Aus albus Smith, 1800, which is older: 1800 against 1830.
          That's another species, and both were described in Aus.

    4 species from 5 names: 3 accepted, 0 undecided, 1 needing a new name.
    For your attention:
      Bus sp. [c]: NEEDS A NEW NAME

    """
}

test "an invariable row and a label keep their spelling, and an adjective keeps its hyphens" {
  text = checklist_of(header_with_grammar, [
    "a,Bus,marina,Smith,1800,Aus,,masculine,invariable",
    "a,Aus,albo-notata,Jones,1810,Aus,,,",
    "b,Cus,marinus,Gray,1820,Dus,,neuter,adjective",
    "b,Cus,albonotatus,Brandt,1830,Dus,protected,,adjective",
    ",Eus,marinum,Novak,1840,Aus,,,",
    "f,Fus,marina,Lund,1850,Fus,,,invariable",
  ])

  expect text == """
    Aus marina (Smith, 1800)
        Described as Bus marina.
        Accepted: its oldest usable name.
      = Aus albo-notatus Jones, 1810, described as Aus albo-notata
          Synonym of Aus marina (Smith, 1800), which is older: 1800 against 1810.

    Aus sp. [marinum]: NEEDS A NEW NAME
        None of its names is usable.
      = Aus marinus (Novak, 1840), described as Eus marinum
          Homonym of Aus marina (Smith, 1800), which is older: 1800 against 1840.
          That's another species, and both now sit in Aus.

    Dus albonotatum (Brandt, 1830)
        Described as Cus albonotatus.
        Accepted: protected by a ruling.
      = Dus marinum (Gray, 1820), described as Cus marinus
          Synonym of Dus albonotatum (Brandt, 1830), which is protected by a ruling.

    Fus marina Lund, 1850
        Accepted: its only name.

    4 species from 6 names: 3 accepted, 0 undecided, 1 needing a new name.
    For your attention:
      Aus sp. [marinum]: NEEDS A NEW NAME

    """
}

test "a genus that has an adjective but no gender is named at the end" {
  text = checklist_of(header_with_grammar, [
    "a,Bus,rubra,Smith,1850,Bus,,,",
    "b,Bus,ruber,Jones,1850-06,Bus,,,",
    "c,Aus,albus,Gray,1800,Aus,,,",
    "d,Aus,alba,Brandt,1810,Aus,,,",
    "d,Cus,rubrum,Novak,1820,Aus,,,ruber/rubra/rubrum",
  ])

  expect text == """
    Aus alba Brandt, 1810
        Accepted: its oldest usable name.
      = Aus rubrum (Novak, 1820), described as Cus rubrum
          Synonym of Aus alba Brandt, 1810, which is older: 1810 against 1820.

    Aus albus Gray, 1800
        Accepted: its only name.

    Bus sp. [a]: UNDECIDED
        The dates are too vague to settle this. It needs closer dates or a ruling.
      ? Bus rubra Smith, 1850
          In contention: dated 1850.
          Possibly a junior homonym of Bus ruber Jones, 1850, dated 1850-06.
          That's another species, and both were described in Bus.

    Bus sp. [b]: UNDECIDED
        The dates are too vague to settle this. It needs closer dates or a ruling.
      ? Bus ruber Jones, 1850
          In contention: dated 1850-06.
          Possibly a junior homonym of Bus rubra Smith, 1850, dated 1850.
          That's another species, and both were described in Bus.

    4 species from 5 names: 2 accepted, 2 undecided, 0 needing a new name.
    For your attention:
      Bus sp. [a]: UNDECIDED
      Bus sp. [b]: UNDECIDED
    Endings not checked, since no gender is given for: Aus, Bus.

    """
}
