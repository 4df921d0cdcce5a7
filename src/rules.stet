// The rules of naming, in the terms that the claims use. None of this runs, and it calls none of
// the code that it's a check on.
import ./names { Name }

pub spec fn is_older(a: Name, b: Name) -> Bool { a.published.latest < b.published.earliest }

pub spec fn takes_precedence(a: Name, b: Name) -> Bool {
  (a.ruling == :protected and b.ruling != :protected)
    or ((a.ruling == :protected or b.ruling != :protected) and is_older(a, b))
}

pub spec fn are_homonyms(a: Name, b: Name) -> Bool {
  a.species != b.species
    and a.epithet == b.epithet
    and (a.original_genus == b.original_genus or a.current_genus == b.current_genus)
}

// The rival makes the name unusable, on whichever days the two really appeared.
pub spec fn must_yield(name: Name, rival: Name) -> Bool {
  are_homonyms(name, rival)
    and rival.ruling != :suppressed
    and ((name.ruling != :protected and is_older(rival, name))
      or (name.current_genus == rival.current_genus and takes_precedence(rival, name)))
}

// The rival leaves the name usable, on whichever days the two really appeared.
pub spec fn is_safe_from(name: Name, rival: Name) -> Bool {
  not are_homonyms(name, rival)
    or rival.ruling == :suppressed
    or takes_precedence(name, rival)
    or (name.current_genus != rival.current_genus
      and (name.ruling == :protected or is_older(name, rival)))
}

// A name is neither disqualified nor usable if the dates leave it in doubt.
pub spec fn is_disqualified(name: Name, names: [Name]) -> Bool {
  name.ruling == :suppressed or any rival in names { must_yield(name, rival) }
}

pub spec fn is_usable(name: Name, names: [Name]) -> Bool {
  name.ruling != :suppressed and every rival in names { is_safe_from(name, rival) }
}
