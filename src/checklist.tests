import random
import ./main { EmptyGenus, checklist_text }
import ./model { Taxon, World }
import ./records
import ./samples { checklist_of, header }
import ./wording

test "a name isn't in contention if it could only win by an event that would disqualify it" {
  text = checklist_of(header, [
    "a,Aus,albus,Adler,1800,Aus,",
    "a,Aus,albus,Brandt,1850,Aus,",
    "b,Aus,albus,Castro,unknown,Aus,",
  ])

  expect text == """
    Aus sp. [a]: UNDECIDED
        The dates are too vague to settle this. It needs closer dates or a ruling.
      ? Aus albus Adler, 1800
          In contention: dated 1800.
          Possibly a junior homonym of Aus albus Castro, date unknown, dated unknown.
          That's another species, and both were described in Aus.
      = Aus albus Brandt, 1850
          Can't win against Aus albus Adler, 1800, which is older: 1800 against 1850.
          If that proves to be a junior homonym, so does this.

    Aus sp. [b]: UNDECIDED
        The dates are too vague to settle this. It needs closer dates or a ruling.
      ? Aus albus Castro, date unknown
          In contention: dated unknown.
          Possibly a junior homonym of Aus albus Adler, 1800, dated 1800.
          That's another species, and both were described in Aus.

    2 species from 3 names: 0 accepted, 2 undecided, 0 needing a new name.
    For your attention:
      Aus sp. [a]: UNDECIDED
      Aus sp. [b]: UNDECIDED

    """
}

test "a younger identical name is in contention if the older has a possible homonym of its own" {
  text = checklist_of(header, [
    "1,Bus,albus,Adler,1800,Aus,",
    "1,Aus,albus,Brandt,1850,Aus,",
    "2,Bus,albus,Castro,unknown,Aus,",
    "3,Bus,albus,Dubois,unknown,Cus,",
  ])

  expect text.contains("  ? Aus albus Brandt, 1850\n")
}

// The rows are tried backward too, and with `--genus` for each genus.
fn expect_agreement(world: World) {
  rows = world.csv_rows()
  if world.is_refused() {
    expect checklist_of(model.header, rows) fails records.Rejected { .. }
    expect checklist_of(model.header, rows.reversed()) fails records.Rejected { .. }
  } else {
    text = checklist_of(model.header, rows)
    wording.expect_true_of(world, text)
    expect checklist_of(model.header, rows.reversed()) == text
  }

  for genus in model.Genus.all { expect_agreement_in(genus, world) }
}

fn expect_agreement_in(genus: model.Genus, world: World) {
  input = model.header + world.csv_rows().join("\n")
  if world.is_refused() {
    expect checklist_text(input, genus.name) fails records.Rejected { .. }
  } else if world.has_species_in(genus) {
    wording.expect_true_of(world, checklist_text(input, genus.name), genus)
  } else {
    expect checklist_text(input, genus.name) fails EmptyGenus { .. }
  }
}

test "the checklist agrees with every history that the dates allow" (world: World) {
  expect_agreement(world)
  expect_agreement(world.without_grammar())
}

// Generated worlds are often small, and it takes several names for one clash to bear on another.
fn crowded_world(edit rng: random.Rng) -> World {
  rows = List.filled_by(5, _ => model.Row {
    taxon: Taxon.all[rng.below(3)],
    has_id: rng.below(8) > 0,
    original: model.Genus.all[rng.below(2)],
    epithet: model.Epithet.all[rng.below(2)],
    hyphen: model.Hyphen.all[rng.below(3)],
    author: rng.below(3),
    when: model.When.all[rng.below(model.When.all.size)],
    ruling: if rng.below(2) == 0 { :no_ruling } else { model.Ruling.all[rng.below(3)] },
    opinion: if rng.below(2) == 0 { none } else { u8(rng.below(100)) },
  })

  World { rows, homes: [:aus, model.Genus.all[rng.below(2)], :bus] }
}

test "the checklist agrees with every history in 4,400 crowded worlds" {
  set_time_limit(120s)
  var rng = random.new(1758)
  for _ in 0..4400 { expect_agreement(crowded_world(edit rng)) }
}

test "the checklist agrees with every history in 3,000 worlds with adjectives and genders" {
  set_time_limit(120s)
  var rng = random.new(1775)
  for _ in 0..3000 {
    world = crowded_world(edit rng)

    // Most cells are left empty, or most worlds would be refused for a disagreement.
    rows = world.rows.map(row => model.Row {
      ..row,
      hyphen: model.Hyphen.all[rng.below(4)],
      ending: model.Gender.all[rng.below(3)],
      grammar: if rng.below(3) == 0 { :unsaid } else { model.Grammar.all[rng.below(4)] },
      genus_gender: if rng.below(4) > 0 { none } else { model.Gender.all[rng.below(3)] },
    })

    expect_agreement(World { rows, homes: world.homes })
  }
}

test "the checklist agrees with every history for every pair of identical names" {
  set_time_limit(120s)
  rows = List.filled_by(2, i => model.Row {
    taxon: if i == 0 { :one } else { each(:one, :two) },
    original: if i == 0 { :aus } else { each(:aus, :bus) },
    epithet: :albus,
    hyphen: if i == 0 { :no_hyphen } else { each(:no_hyphen, :after_two) },
    author: if i == 0 { 0 } else { each(0, 1) },
    when: each(:early, :june, :year),
    ruling: each(model.Ruling.all),
  })

  expect_agreement(World { rows, homes: [each(:aus, :bus), each(:aus, :bus), :aus] })
}
