import ./samples { name }

test "the oldest name wins, wherever it's listed" {
  oldest = name("Aus", "primus", "1758")
  younger = name("Aus", "secundus", "1759")
  synonyms: List<Synonym> = [Synonym { name: younger, loss: :outranked(oldest) }]
  expect settle([oldest, younger]) == Species { verdict: :accepted(oldest), synonyms }
  expect settle([younger, oldest]) == Species { verdict: :accepted(oldest), synonyms }
}

test "a species' only name needs no date" {
  only = name("Aus", "solus", "unknown")
  expect settle([only]).verdict == :accepted(only)
}

test "overlapping dates leave it undecided, though a later name still loses" {
  vague = name("Aus", "vagus", each("1850", "1850-03-21", "1840..1860", "unknown"))
  exact = name("Aus", "exactus", "1850-03-21")
  late = name("Aus", "serus", "1851")
  species = settle([exact, vague, late])
  expect species.verdict == :undecided([exact, vague])
  expect species.synonyms == [Synonym { name: late, loss: :outranked(exact) }]
}

test "a tie between two losers doesn't matter" {
  oldest = name("Aus", "primus", "1758")
  species = settle([name("Aus", "unus", "1850"), name("Aus", "alter", "1850"), oldest])
  expect species.verdict == :accepted(oldest)
}
