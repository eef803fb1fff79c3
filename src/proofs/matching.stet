// Why narrowing a name's candidates never drops one without leaving a better one.
part of matching

proof fn contender_beats_the_rest(similar: [Spelling], qualifiers: Set<Text>, spelling: Spelling) {
  claim spelling.is_contender(similar, qualifiers) or any best in similar {
    best.is_contender(similar, qualifiers) and best.fits_better(spelling, qualifiers)
  }

  last = similar.last() else return
  earlier = similar[..similar.size - 1]
  contender_beats_the_rest(earlier, qualifiers, spelling)
  prove every a in similar {
    every b in similar {
      if a.fits_better(b, qualifiers) and b.fits_better(spelling, qualifiers) {
        a.fits_better(spelling, qualifiers)
      }
    }
  } by {
    fitting_is_an_order(a, b, spelling, qualifiers)
  }

  prove every a in similar {
    every b in similar {
      if a.fits_better(last, qualifiers) and last.fits_better(b, qualifiers) {
        a.fits_better(b, qualifiers)
      }
    }
  } by {
    fitting_is_an_order(a, last, b, qualifiers)
  }
}

proof fn fitting_is_an_order(a: Spelling, b: Spelling, c: Spelling, qualifiers: Set<Text>) {
  claim not a.fits_better(a, qualifiers)
  claim if a.fits_better(b, qualifiers) and b.fits_better(c, qualifiers) {
    a.fits_better(c, qualifiers)
  }
}
