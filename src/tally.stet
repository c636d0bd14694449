// Adds up sums, and keeps the terms that are left in the order that they came. In doubles, the
// order decides which digits a sum keeps.
import ./fraction { Fraction }
import ./linear { Sum, Term }
import ./spelling { SpelledSum }

// For each term of `so_far`, `places` says where each coefficient came that hasn't been cancelled.
pub type Tally {
  so_far: SpelledSum = SpelledSum { sum: Sum.zero() },
  places: Map<Term, Map<Fraction, List<Size>>> = Map(),
  count: Size = 0,
}

pub fn Tally.new() -> Tally { Tally {} }

// A coefficient cancels the latest one that's just its opposite, so `1 + w + 2 - 1` leaves `w + 2`.
pub fn Tally.add(edit self, addend: SpelledSum) {
  claim if succeeds {
    every term: Term {
      @so_far.sum.coefficient(term)
        .equals((old @so_far).sum.coefficient(term).plus(addend.sum.coefficient(term)))
    }
  }

  @so_far.sum.add(addend.sum)
  @so_far.spelling.add(addend.spelling)
  for term, coefficient in addend.sum.terms {
    edit places = @places.get_or_insert(term, Map())
    if not @so_far.sum.terms.has(term) {
      places.clear()
    } else if places.get(coefficient.negated())?.pop() is none {
      places.get_or_insert(coefficient, []).push(@count)
    }

    @count += 1
  }
}

// Like terms stand where the first of them came.
pub fn Tally.total(self) -> SpelledSum {
  // Putting the terms in order changes none of them.
  claim every term: Term { result.sum.terms.get(term) == @so_far.sum.terms.get(term) }

  @so_far.with_sum(@so_far.sum.sorted_by(term => {
    @places[term].filter_map((_, places) => places.first()).min() else panic("it isn't 0")
  }))
}

// Each term that was added to both, with the same coefficient, and that neither has cancelled.
pub fn Tally.shared_with(self, other: Tally) -> List<(Term, Fraction)> {
  var shared = List<(Term, Fraction)>()
  for term, by_coefficient in @places {
    for coefficient, places in by_coefficient {
      theirs = other.places.get(term)?.get(coefficient) else continue
      shared.grow_by(min(places.size, theirs.size), (term, coefficient))
    }
  }

  shared
}
