import ./samples { checklist_of, header, mistakes_in }

test "a hyphen doesn't hide a homonym, and each epithet is printed with its own" {
  text = checklist_of(header, [
    "a,Aus,novae-hollandiae,Latham,1790,Aus,",
    "b,Aus,novaehollandiae,Stephens,1826,Aus,",
    "b,Bus,rufus,Gould,1840,Aus,",
  ])

  expect text == """
    Aus novae-hollandiae Latham, 1790
        Accepted: its only name.

    Aus rufus (Gould, 1840)
        Described as Bus rufus.
        Accepted: its oldest usable name.
      = Aus novaehollandiae Stephens, 1826
          Homonym of Aus novae-hollandiae Latham, 1790, which is older: 1790 against 1826.
          That's another species, and both were described in Aus.

    2 species from 3 names: 2 accepted, 0 undecided, 0 needing a new name.

    """
}

test "species and their names are put in order with their own hyphens" {
  text = checklist_of(header, [
    "a,Aus,ab,Smith,1800,Aus,",
    "b,Aus,a-c,Smith,1800,Aus,",
    "b,Aus,ba,Smith,1850,Aus,",
    "b,Aus,b-c,Smith,1850,Aus,",
  ])

  expect text.lines().filter(line => line.starts_with("Aus") or line.starts_with("  =")) == [
    "Aus a-c Smith, 1800",
    "  = Aus b-c Smith, 1850",
    "  = Aus ba Smith, 1850",
    "Aus ab Smith, 1800",
  ]
}

test "a hyphen doesn't hide a repeat or a look-alike" {
  first = ",Aus,novae-hollandiae,Lath.,1790-11,Aus,suppressed\n"
  expect mistakes_in(header + first + "b,Aus,novaehollandiae,Latham,1788..1790-02,Bus,\n")
    == ["3: this has no ruling, but looks like the suppressed name on line 2"]
  expect mistakes_in(header + first + "b,Aus,nov-ae-hollandiae,Lath.,1790-11,Aus,\n")
    == ["3: this repeats the name on line 2"]
}
