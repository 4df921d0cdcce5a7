import ./samples { name, protected, suppressed }

fn standings(names: [Name]) -> List<Standing> { assess(names).map(each => each.standing) }

test "the younger homonym is unusable, if they began in one genus or sit in one now" {
  (older_genus, younger_genus) =
    each(("Aus", "Aus"), ("Aus>Bus", "Aus>Cus"), ("Aus>Cus", "Bus>Cus"), ("Aus>Bus", "Bus"))

  older = name(older_genus, "albus", "1800", species: 1)
  younger = name(younger_genus, "albus", "1850", species: 2)
  expect standings([younger, older]) == [:homonym(older), :usable]
}

test "names don't clash across genera, across spellings or within a species" {
  other = each(
    name("Cus", "albus", "1850", species: 2),
    name("Cus>Aus", "albus", "1850", species: 2),
    name("Aus>Bus", "alba", "1850", species: 2),
    name("Aus>Bus", "albus", "1850", species: 1),
  )

  expect standings([name("Aus>Bus", "albus", "1800"), other]) == [:usable, :usable]
}

test "vague dates put both homonyms in doubt, unless a third is older" {
  one = name("Aus", "albus", "1850", species: 1)
  other = name("Aus", "albus", "1850-06", species: 2)
  oldest = name("Aus", "albus", "1800", species: 3)
  expect standings([one, other]) == [:doubtful(other), :doubtful(one)]
  expect standings([one, other, oldest]) == [:homonym(oldest), :homonym(oldest), :usable]
}

test "a name that lost to one homonym still displaces another" {
  first = name("Aus", "albus", "1800", species: 1)
  second = name("Aus>Bus", "albus", "1810", species: 2)
  third = name("Bus", "albus", "1820", species: 3)
  expect standings([first, second, third]) == [:usable, :homonym(first), :homonym(second)]
}

test "a suppressed name is unusable, and leaves its younger homonym usable" {
  older = suppressed(name("Aus", "albus", "1800", species: 1))
  expect standings([older, name("Aus", "albus", "1850", species: 2)]) == [:suppressed, :usable]
}

test "a protected name displaces an older homonym only where both sit in one genus now" {
  younger = protected(name("Aus", "albus", "1850", species: 2))
  expect standings([name("Aus", "albus", "1800"), younger]) == [:homonym(younger), :usable]
  expect standings([name("Aus>Bus", "albus", "1800"), younger]) == [:usable, :usable]
}

test "age decides between two protected homonyms in one genus" {
  older = protected(name("Aus", "albus", "1800", species: 1))
  younger = protected(name("Bus>Aus", "albus", "1850", species: 2))
  expect standings([older, younger]) == [:usable, :homonym(older)]
}
