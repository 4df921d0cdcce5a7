// What a lexicon has to hold, for each row to be told just what the others say.
part of lexicon

spec fn Lexicon.describes(self, name: Name) -> Bool {
  name.gender == @genders_by_genus.get(name.current_genus)?.gender
    and name.adjective == @adjectives_by_form.get(name.epithet.replace("-", ""))?.adjective
}

spec fn Lexicon.has_gender_of(self, name: Name) -> Bool {
  name.gender is none or @genders_by_genus.get(name.current_genus)?.gender == name.gender
}

spec fn Lexicon.has_adjective_of(self, name: Name) -> Bool {
  if name.adjective is some(adjective) {
    @adjectives_by_form.get(adjective.masculine)?.adjective == name.adjective
  }
}

spec fn Lexicon.comes_from(self, rows: [Record]) -> Bool {
  (every genus, first in @genders_by_genus {
    any giver in rows {
      giver.name.current_genus == genus and giver.name.gender == first.gender
    }
  })
    and every _, first in @adjectives_by_form {
      any giver in rows { giver.name.adjective == first.adjective }
    }
}

proof fn described_names_agree(lexicon: Lexicon, a: Name, b: Name) {
  require lexicon.describes(a), lexicon.describes(b)
  claim rules.share_grammar(a, b)
}
