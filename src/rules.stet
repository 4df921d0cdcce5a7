// The rules of naming, in the terms that the claims use. None of this runs, and it calls none of
// the code that it's a check on. It shares `caseless.key` with that code, so only tests check that.
import ./adjectives { Adjective }
import ./caseless
import ./names { Name }

// The curator judged these two to mean the same species.
pub spec fn share_label(a: Name, b: Name) -> Bool {
  a.species_id != ""
    and b.species_id != ""
    and caseless.key(a.species_id) == caseless.key(b.species_id)
}

pub spec fn is_form_of(name: Name, adjective: Adjective) -> Bool {
  letters = name.epithet.replace("-", "")
  letters == adjective.masculine or letters == adjective.feminine or letters == adjective.neuter
}

pub spec fn share_a_form(a: Adjective, b: Adjective) -> Bool {
  forms = [a.masculine, a.feminine, a.neuter]
  forms.has(b.masculine) or forms.has(b.feminine) or forms.has(b.neuter)
}

// One name's adjective is the other's too, exactly if the other is spelled like one of its forms.
// Different adjectives have no form in common, and a genus has one gender.
pub spec fn share_grammar(a: Name, b: Name) -> Bool {
  (if a.adjective is some(adjective) {
    (b.adjective == a.adjective) == is_form_of(b, adjective.value)
  })
    and (if a.adjective is some(one)
        and b.adjective is some(other)
        and share_a_form(one.value, other.value) {
          one == other
        })
    and (a.current_genus != b.current_genus or a.gender == b.gender)
}

pub spec fn has_one_grammar(names: [Name]) -> Bool {
  every a in names, b in names { share_grammar(a, b) }
}

// This is where a dictionary would list the epithet: alba under albus, if it's an adjective, and
// novae-hollandiae under novaehollandiae.
pub spec fn headword(name: Name) -> Text {
  if name.adjective is some(adjective) {
    adjective.masculine
  } else {
    name.epithet.replace("-", "")
  }
}

pub spec fn share_epithet(a: Name, b: Name) -> Bool { headword(a) == headword(b) }

// Two epithets are one exactly if they differ only by hyphens, or are forms of one adjective.
pub proof fn headwords_join_just_the_forms(a: Name, b: Name, names: [Name]) {
  require has_one_grammar(names), names.has(a), names.has(b)
  claim share_epithet(a, b)
    == (a.epithet.replace("-", "") == b.epithet.replace("-", "")
      or are_forms_of_one_adjective(a, b, names))
}

pub spec fn are_forms_of_one_adjective(a: Name, b: Name, names: [Name]) -> Bool {
  any name in names {
    name.adjective is some(adjective)
      and is_form_of(a, adjective.value)
      and is_form_of(b, adjective.value)
  }
}

// These may be two rows for one name, and no species_ids say that it was given to two species.
pub spec fn is_repeat(a: Name, b: Name) -> Bool {
  a.original_genus == b.original_genus
    and share_epithet(a, b)
    and caseless.key(a.author) == caseless.key(b.author)
    and not is_older(a, b)
    and not is_older(b, a)
    and (a.species_id == "" or b.species_id == "" or share_label(a, b))
}

// The records can't show whether these are one name. It takes both two species_ids and two authors
// to tell apart identical names of one year that were described in one genus. Either will do if
// they only sit in one now.
pub spec fn look_alike(a: Name, b: Name) -> Bool {
  have_two_labels = a.species_id != "" and b.species_id != "" and not share_label(a, b)
  have_two_authors = caseless.key(a.author) != caseless.key(b.author)
  share_epithet(a, b)
    and max(a.published.earliest.year, b.published.earliest.year)
      <= min(a.published.latest.year, b.published.latest.year)
    and ((a.original_genus == b.original_genus and not (have_two_labels and have_two_authors))
      or (a.current_genus == b.current_genus and not (have_two_labels or have_two_authors)))
}

// The name may be the suppressed one, in a row that doesn't say so.
pub spec fn escapes_ruling(name: Name, other: Name) -> Bool {
  name.ruling is none and other.ruling == :suppressed and look_alike(name, other)
}

pub spec fn are_consistent(a: Name, b: Name) -> Bool {
  not is_repeat(a, b)
    and not escapes_ruling(a, b)
    and not escapes_ruling(b, a)
    and (a.species == b.species) == share_label(a, b)
    and (a.species != b.species or a.current_genus == b.current_genus)
}

// Each is a different name, under the species that the curator gave it, which sits in one genus.
pub spec fn is_catalog(names: [Name]) -> Bool {
  every i in 0..names.size, j in 0..i { are_consistent(names[i], names[j]) }
}

// The name's species sits in this genus now, whatever its capitals.
pub spec fn sits_in(name: Name, genus: Str) -> Bool {
  name.current_genus.bytes.equals_no_case_ascii(genus.bytes)
}

pub spec fn is_older(a: Name, b: Name) -> Bool { a.published.latest < b.published.earliest }

pub spec fn takes_precedence(a: Name, b: Name) -> Bool {
  (a.ruling == :protected and b.ruling != :protected)
    or ((a.ruling == :protected or b.ruling != :protected) and is_older(a, b))
}

pub spec fn are_homonyms(a: Name, b: Name) -> Bool {
  a.species != b.species
    and share_epithet(a, b)
    and (a.original_genus == b.original_genus or a.current_genus == b.current_genus)
}

// The rival makes the name unusable, on whichever days the two really appeared.
pub spec fn must_yield(name: Name, rival: Name) -> Bool {
  are_homonyms(name, rival)
    and rival.ruling != :suppressed
    and ((name.ruling != :protected and is_older(rival, name))
      or (name.current_genus == rival.current_genus and takes_precedence(rival, name)))
}

// The rival leaves the name usable, on whichever days the two really appeared.
pub spec fn is_safe_from(name: Name, rival: Name) -> Bool {
  not are_homonyms(name, rival)
    or rival.ruling == :suppressed
    or takes_precedence(name, rival)
    or (name.current_genus != rival.current_genus
      and (name.ruling == :protected or is_older(name, rival)))
}

// The two are homonyms, their dates overlap, and no ruling settles it in the name's favor.
pub spec fn may_be_junior_to(name: Name, rival: Name) -> Bool {
  not is_safe_from(name, rival) and not is_older(name, rival) and not is_older(rival, name)
}

// The senior name comes first, and could only be lost to homonyms that the other shares. So either
// it's usable or neither is, and the other never wins.
pub spec fn overshadows(senior: Name, name: Name, names: [Name]) -> Bool {
  senior.species == name.species
    and senior.ruling != :suppressed
    and takes_precedence(senior, name)
    and every rival in names { is_safe_from(senior, rival) or are_homonyms(name, rival) }
}

// A name is neither disqualified nor usable if the dates leave it in doubt.
pub spec fn is_disqualified(name: Name, names: [Name]) -> Bool {
  name.ruling == :suppressed or any rival in names { must_yield(name, rival) }
}

pub spec fn is_usable(name: Name, names: [Name]) -> Bool {
  name.ruling != :suppressed and every rival in names { is_safe_from(name, rival) }
}

// The name is usable, and comes before each of the species' others that isn't disqualified.
pub spec fn is_winner(name: Name, names: [Name]) -> Bool {
  names.has(name) and is_usable(name, names) and every other in names {
    if other.species == name.species and other != name {
      is_disqualified(other, names) or takes_precedence(name, other)
    }
  }
}

// The name isn't disqualified, and none of its species' names is sure to keep it from winning.
pub spec fn may_win(name: Name, names: [Name]) -> Bool {
  names.has(name)
    and not is_disqualified(name, names)
    and every other in names { not overshadows(other, name, names) }
}
