// Drawing, changing and removing seasons.
part of house

pub data TakesBooklets { booklets: List<Booklet> }

pub fn House.unused_id(self) -> SeasonId {
  // A new season never takes another's place, or seems to have booklets that were made for another.
  claim every season in @seasons + @retired { season.id != result }
  claim every booklet in @made { booklet.fixed != result and booklet.movable != result }

  var id = 1
  while @season(id) is not none { id += 1 }

  id
}

// Returns the removed seasons whose place this one would take if it were saved. Older records may
// have several of one name, or a listed namesake, which takes nothing until it's renamed.
fn House.formers_of(self, heir: Season) -> List<SeasonId> {
  spec keeps_name = (@seasons + @retired).any(was => was.id == heir.id and was.name == heir.name)
  claim every id: SeasonId {
    result.has(id)
      == (not keeps_name
        and id != heir.id
        and @retired.any(other => other.id == id and is_namesake(other, heir)))
  }

  if @season(heir.id)?.name == heir.name { return [] }
  @retired
    .filter(
      other => other.id != heir.id
        and other.cycle() == heir.cycle()
        and is_same_name(other.name, heir.name)
    )
    .map(other => other.id)
}

// Lists these seasons' booklets, made and then begun, with none twice.
fn House.booklets_of(self, ids: [SeasonId]) -> List<Booklet> {
  claim every booklet: Booklet {
    result.has(booklet)
      == (is_booklet_of(booklet, ids)
        and (@made.has(booklet) or @begun.any(mark => mark.booklet() == booklet)))
  }

  var found = List<Booklet>()
  for booklet in @made + @begun.map(mark => mark.booklet()) {
    if ids.any(id => booklet.pair().has(id)) and not found.has(booklet) { found.push(booklet) }
  }

  found
}

// Adds a season, or replaces the one that has its id. A rename takes a removed season's booklets
// only if the scribe has agreed to each, and otherwise fails with the list to ask him about.
pub fn House.save_season(edit self, season: Season, agreed: [Booklet] = []) {
  spec is_in_other_cycle = any other in old @seasons + old @retired {
    other.id == season.id and (other.anchor is :pascha(_)) != (season.anchor is :pascha(_))
  }

  spec is_name_taken = any other in old @seasons {
    other.id != season.id and is_same_name(other.name, season.name)
  }

  spec is_name_new = (old @seasons).all(was => was.id != season.id or was.name != season.name)
  spec inherited = (old self).formers_of(season)
  spec is_drawn = (old @seasons + old @retired).all(other => other.id != season.id)
  spec is_agreed = (old self).booklets_of(inherited).all(booklet => agreed.has(booklet))

  claim fails
    == (is_in_other_cycle or (is_name_new and is_name_taken) or not (is_drawn or is_agreed))
  claim if succeeds { @seasons.has(season) } else { identical(self, old self) }
  claim every other in old @seasons { other.id == season.id or @seasons.has(other) }
  claim every other in @seasons { other == season or (old @seasons).has(other) }
  claim every other in old @retired {
    @retired.has(other) or other.id == season.id or is_namesake(other, season)
  }

  claim @rules == old @rules
  claim if inherited.is_empty() { @made == old @made and @begun == old @begun }
  claim if succeeds { is_handed_on(old @made, @made, inherited, season.id) }
  claim if succeeds {
    are_marks_handed_on(old @begun, @begun, @made, inherited, season.id)
  }

  // Whatever the others are called, a season that keeps its name can be saved, and moves nothing.
  claim if not is_name_new and not is_in_other_cycle {
    succeeds and @made == old @made and @begun == old @begun
  }

  // Renaming a season moves no booklet, made or begun, that the scribe hasn't agreed to.
  claim if not is_drawn and agreed.is_empty() { @made == old @made and @begun == old @begun }
  claim every booklet in old @made { is_drawn or @made.has(booklet) or agreed.has(booklet) }
  claim every mark in old @begun {
    is_drawn or @begun.has(mark) or agreed.has(mark.booklet()) or @made.has(mark.booklet())
  }

  // No booklet is left behind under the name of a season that's drawn again.
  claim if succeeds and is_drawn {
    every former in old @retired {
      if is_namesake(former, season) { @made.all(booklet => not booklet.pair().has(former.id)) }
    }
  }

  // An id stays in its cycle, since rules and booklets depend on that.
  opposite = season.cycle().other()
  if has_season(@seasons, season.id, opposite) or has_season(@retired, season.id, opposite) {
    fail NoSuchSeason {}
  }

  if not @seasons.any(was => was.id == season.id and was.name == season.name)
      and @seasons.any(other => other.id != season.id and is_same_name(other.name, season.name)) {
    fail NameTaken {}
  }

  formers = @formers_of(season)
  booklets = @booklets_of(formers)
  if @season(season.id) is not none and not booklets.all(booklet => agreed.has(booklet)) {
    fail TakesBooklets { booklets }
  }

  match @seasons.find_where(other => other.id == season.id) {
    some(index) => @seasons[index] = season
    none => @seasons.push(season)
  }

  @retired.retain(other => other.id != season.id)
  if not formers.is_empty() { @inherit_booklets(formers, season) }
}

// A season that's removed and then drawn again is still the same feast. It takes over the old one's
// booklets, made or begun, which would otherwise be copied a second time.
fn House.inherit_booklets(edit self, formers: [SeasonId], heir: Season) {
  proved require @seasons.has(heir)
  proved require every id in formers {
    @retired.any(other => other.id == id and is_namesake(other, heir))
  }

  claim @seasons == old @seasons and @rules == old @rules
  claim every other in old @retired { @retired.has(other) or is_namesake(other, heir) }
  claim is_handed_on(old @made, @made, formers, heir.id)
  claim keeps_booklets(old @made, @made, old @retired, @seasons)
  claim are_marks_handed_on(old @begun, @begun, @made, formers, heir.id)
  claim every booklet in old @made { @made.has(booklet) or is_booklet_of(booklet, formers) }
  claim every mark in old @begun {
    @begun.has(mark) or is_booklet_of(mark.booklet(), formers) or @made.has(mark.booklet())
  }

  claim if (old @made).all(booklet => not is_booklet_of(booklet, formers))
      and (old @begun).all(mark => not is_booklet_of(mark.booklet(), formers)) {
    @made == old @made and @begun == old @begun
  }

  @retired.retain(other => not formers.has(other.id))
  prove every earlier in @made {
    is_known(with_heir(earlier.pair(), formers, heir.id), @seasons, @retired)
  }

  prove every mark in @begun {
    is_known(with_heir(mark.pair, formers, heir.id), @seasons, @retired)
  }

  @made = heirs.handed_on(@made, formers, heir.id)
  @begun = heirs.marks_handed_on(@begun, @made, formers, heir.id)
}

pub fn House.remove_season(edit self, id: SeasonId) {
  claim @made == old @made
  claim every other in old @seasons { @seasons.has(other) == (other.id != id) }
  claim every other in old @seasons { other.id != id or @retired.has(other) }
  claim every other in old @retired { @retired.has(other) }
  claim every other: Rule {
    @rules.has(other)
      == ((old @rules).has(other) and other.pair.fixed != id and other.pair.movable != id)
  }

  index = @seasons.find_where(season => season.id == id) else return
  @retired.push(@seasons.remove(index))
  @rules.retain(rule => not rule.pair.has(id))
}
