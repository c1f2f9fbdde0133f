// Marking booklets as made or begun, and taking that back.
part of house

pub data NotNeeded {}

pub fn House.mark_made(edit self, booklet: Booklet) {
  claim succeeds == is_known(booklet.pair(), @seasons, @retired)
  claim if succeeds { @made.has(booklet) } else { identical(self, old self) }
  claim every earlier in old @made { @made.has(earlier) }
  claim every kept in @made { kept == booklet or (old @made).has(kept) }
  claim @begun == (old @begun).filter(mark => not is_mark_of(mark, mark.year, booklet))

  if not is_known(booklet.pair(), @seasons, @retired) { fail NoSuchSeason {} }
  if not @made.has(booklet) { @made.push(booklet) }
  @begun.retain(mark => mark.booklet() != booklet)
}

pub fn House.take_off_shelf(edit self, booklet: Booklet) {
  claim every other: Booklet {
    @made.has(other) == ((old @made).has(other) and other != booklet)
  }

  @made.retain(other => other != booklet)
}

// The mark takes the place of any other for that booklet in that year.
pub fn House.mark_begun(edit self, mark: Mark) {
  claim succeeds == (is_among(mark.pair, @seasons) and not @made.has(mark.booklet()))
  claim if succeeds {
    @begun
      == [mark] + (old @begun).filter(other => not is_mark_of(other, mark.year, mark.booklet()))
  } else {
    identical(self, old self)
  }

  if not is_among(mark.pair, @seasons) or @made.has(mark.booklet()) { fail NotNeeded {} }
  @mark_not_begun(mark.year, mark.booklet())
  @begun.insert(0, mark)
}

pub fn House.mark_not_begun(edit self, year: Year, booklet: Booklet) {
  claim @begun == (old @begun).filter(mark => not is_mark_of(mark, year, booklet))

  @begun.retain(mark => not mark.is_for(year, booklet))
}
