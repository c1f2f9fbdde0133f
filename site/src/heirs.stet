// Hands on the booklets of removed seasons, made or begun, to the season that takes their place.
// `formers` are the removed seasons, and `heir` is that one.
import ./begun { Mark, have_own_jobs }
import ./booklets { Booklet }
import ./rules { Pair }
import ./seasons { SeasonId }
import ./terms { is_mark_of }

pub spec fn is_booklet_of(booklet: Booklet, ids: [SeasonId]) -> Bool {
  ids.has(booklet.fixed) or ids.has(booklet.movable)
}

// The claims have their own wording of `Pair.replacing`, so that one slip can't change both.
pub spec fn with_heir(pair: Pair, formers: [SeasonId], heir: SeasonId) -> Pair {
  Pair {
    fixed: if formers.has(pair.fixed) { heir } else { pair.fixed },
    movable: if formers.has(pair.movable) { heir } else { pair.movable },
  }
}

spec fn for_heir(booklet: Booklet, formers: [SeasonId], heir: SeasonId) -> Booklet {
  pair = with_heir(booklet.pair(), formers, heir)
  Booklet { ..booklet, fixed: pair.fixed, movable: pair.movable }
}

// The heir gets all of their booklets, and the rest of the shelf is left alone.
pub spec fn is_handed_on(
  before: [Booklet],
  after: [Booklet],
  formers: [SeasonId],
  heir: SeasonId,
) -> Bool {
  before.all(earlier => after.has(for_heir(earlier, formers, heir)))
    and after.all(kept => before.any(earlier => kept == for_heir(earlier, formers, heir)))
}

pub fn handed_on(made: [Booklet], formers: [SeasonId], heir: SeasonId) -> List<Booklet> {
  proved require every i in 0..made.size {
    every j in 0..i { made[i] != made[j] }
  }

  claim is_handed_on(made, result, formers, heir)
  claim if made.all(booklet => not is_booklet_of(booklet, formers)) { result == made }
  claim every i in 0..result.size {
    every j in 0..i { result[i] != result[j] }
  }

  var shelf = List<Booklet>()
  for booklet in made {
    renamed = Booklet(booklet.pair().replacing(formers, heir), days: booklet.days)
    if not shelf.has(renamed) { shelf.push(renamed) }
  }

  shelf
}

// A mark is dropped only if its booklet turns out to be made, or the heir has another for that job.
// The heir's own comes before any that's handed on.
pub spec fn are_marks_handed_on(
  before: [Mark],
  after: [Mark],
  made: [Booklet],
  formers: [SeasonId],
  heir: SeasonId,
) -> Bool {
  keeps_each = every earlier in before {
    passed = Mark { ..earlier, pair: with_heir(earlier.pair, formers, heir) }
    after.has(passed)
      or made.has(passed.booklet())
      or (passed.pair != earlier.pair
        and after.any(other => is_mark_of(other, earlier.year, passed.booklet())))
  }

  keeps_each and every kept in after {
    before.any(earlier => kept == Mark { ..earlier, pair: with_heir(earlier.pair, formers, heir) })
  }
}

pub fn marks_handed_on(
  marks: [Mark],
  made: [Booklet],
  formers: [SeasonId],
  heir: SeasonId,
) -> List<Mark> {
  proved require have_own_jobs(marks) and not formers.has(heir)
  claim are_marks_handed_on(marks, result, made, formers, heir)
  claim if marks.all(
    mark => not is_booklet_of(mark.booklet(), formers) and not made.has(mark.booklet())
  ) {
    result == marks
  }

  claim have_own_jobs(result) and every mark in result { not made.has(mark.booklet()) }

  var kept = List<Mark>()
  for at, mark in marks {
    invariant every passed in kept {
      any i in 0..at {
        passed == Mark { ..marks[i], pair: with_heir(marks[i].pair, formers, heir) }
          and (passed.pair == marks[i].pair
            or not marks.any(own => own.is_for(passed.year, passed.booklet())))
      }
    }

    invariant every earlier in marks[..at] {
      passed = Mark { ..earlier, pair: with_heir(earlier.pair, formers, heir) }
      kept.has(passed)
        or made.has(passed.booklet())
        or (passed.pair != earlier.pair
          and (marks.any(own => own.is_for(earlier.year, passed.booklet()))
            or kept.any(newer => newer.is_for(earlier.year, passed.booklet()))))
    }

    renamed = Mark { ..mark, pair: mark.pair.replacing(formers, heir) }
    has_other = renamed.pair != mark.pair
      and (marks.any(own => own.is_for(mark.year, renamed.booklet()))
        or kept.any(newer => newer.is_for(mark.year, renamed.booklet())))
    if not has_other and not made.has(renamed.booklet()) { kept.push(renamed) }
  }

  prove every own in marks {
    formers.has(own.pair.fixed)
      or formers.has(own.pair.movable)
      or kept.has(own)
      or made.has(own.booklet())
  }

  kept
}
