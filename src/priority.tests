import ./samples { name, protected, suppressed }

fn usable(names: [Name]) -> List<Candidate> {
  names.map(each => Candidate { name: each, standing: :usable })
}

test "the oldest name wins, wherever it's listed" {
  oldest = name("Aus", "primus", "1758")
  younger = name("Aus", "secundus", "1759")
  synonyms: List<Synonym> = [Synonym { name: younger, loss: :outranked(oldest) }]
  expect settle(usable([oldest, younger])) == Species { verdict: :accepted(oldest), synonyms }
  expect settle(usable([younger, oldest])) == Species { verdict: :accepted(oldest), synonyms }
}

test "a species' only name needs no date" {
  only = name("Aus", "solus", "unknown")
  expect settle(usable([only])).verdict == :accepted(only)
}

test "overlapping dates leave it undecided, though a later name still loses" {
  vague = name("Aus", "vagus", each("1850", "1850-03-21", "1840..1860", "unknown"))
  exact = name("Aus", "exactus", "1850-03-21")
  late = name("Aus", "serus", "1851")
  species = settle(usable([exact, vague, late]))
  expect species.verdict == :undecided(usable([exact, vague]))
  expect species.synonyms == [Synonym { name: late, loss: :outranked(exact) }]
}

test "a tie between two losers doesn't matter" {
  oldest = name("Aus", "primus", "1758")
  species = settle(usable([name("Aus", "unus", "1850"), name("Aus", "alter", "1850"), oldest]))
  expect species.verdict == :accepted(oldest)
}

test "the next oldest takes over from a homonym, and without one a new name is needed" {
  rival = name("Aus", "albus", "1758", species: 2)
  homonym = Candidate { name: name("Aus", "albus", "1800"), standing: :homonym(rival) }
  next = name("Aus", "niger", "1850")
  synonyms: List<Synonym> = [Synonym { name: homonym.name, loss: :homonym(rival) }]
  expect settle([homonym]) == Species { verdict: :needs_new_name, synonyms }
  expect settle(usable([next]) + [homonym]) == Species { verdict: :accepted(next), synonyms }
}

test "a possible homonym leaves it undecided, unless it loses anyway" {
  rival = name("Aus", "albus", "1800", species: 2)
  doubtful = Candidate { name: name("Aus", "albus", "1800"), standing: :doubtful(rival) }
  expect settle([doubtful]).verdict == :undecided([doubtful])

  with_younger = usable([name("Aus", "niger", "1850")]) + [doubtful]
  expect settle(with_younger).verdict == :undecided(with_younger)

  older = name("Aus", "niger", "1758")
  expect settle(usable([older]) + [doubtful]).verdict == :accepted(older)
}

test "the next oldest takes over from a suppressed name" {
  oldest = Candidate { name: suppressed(name("Aus", "primus", "1758")), standing: :suppressed }
  next = name("Aus", "secundus", "1800")
  expect settle([oldest]).verdict == :needs_new_name
  expect settle(usable([next]) + [oldest]) == Species {
    verdict: :accepted(next),
    synonyms: [Synonym { name: oldest.name, loss: :suppressed }],
  }
}

test "a protected name wins whatever its date, unless an older one is protected too" {
  oldest = name("Aus", "primus", "1758")
  kept = protected(name("Aus", "tutus", each("1758", "1900", "unknown")))
  expect settle(usable([oldest, kept])).verdict == :accepted(kept)

  late = protected(name("Aus", "serus", "1900"))
  expect settle(usable([late, protected(oldest)])).verdict == :accepted(protected(oldest))
}
