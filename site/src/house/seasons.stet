// Drawing, changing and removing seasons.
part of house

pub data TakesBooklets { booklets: List<Booklet> }

pub fn House.unused_id(self) -> SeasonId {
  // A new season never takes another's place, or seems to have booklets that were made for another.
  claim every season in @seasons + @retired { season.id != result }
  claim every booklet in @made { booklet.fixed != result and booklet.movable != result }

  var id = 1
  while @season(id) is not none { id += 1 }

  id
}

// Adds a season, or replaces the one that has its id. A rename takes a removed season's booklets
// only if the scribe has agreed to each, and otherwise fails with the list to ask him about.
pub fn House.save_season(edit self, season: Season, agreed: [Booklet] = []) {
  spec is_drawn = (old @seasons + old @retired).all(other => other.id != season.id)
  spec inherited = (old self).formers_of(season)
  spec at_stake = (old self).booklets_of(inherited)

  // Renaming a season moves no booklet, made or begun, that the scribe hasn't agreed to.
  claim is_drawn or moves_only(agreed, old self, self)

  // It's saved unless there's a reason to refuse, and the other seasons and the rules stay.
  claim succeeds == (fits_in(season, old self) and (is_drawn or at_stake.all(it => agreed.has(it))))
  claim if succeeds { @seasons.has(season) } else { identical(self, old self) }
  claim keeps_the_others(season, old self, self) and @rules == old @rules

  // It gets every booklet of the seasons that it replaces. If there's none, nothing moves.
  claim if succeeds { is_handed_on(old @made, @made, inherited, season.id) }
  claim if succeeds {
    are_marks_handed_on(old @begun, @begun, @made, inherited, season.id)
  }

  claim if succeeds and is_drawn { leaves_none_behind(season, old @retired, @made) }
  claim if at_stake.is_empty() { @made == old @made and @begun == old @begun }

  // An id stays in its cycle, since rules and booklets depend on that.
  opposite = season.cycle().other()
  if has_season(@seasons, season.id, opposite) or has_season(@retired, season.id, opposite) {
    fail NoSuchSeason {}
  }

  // Older records may list two seasons of one name, and each may keep it. A removed season has
  // given its name up, so if it comes back from a dialog that was left open, that has to be free.
  if not keeps_its_name(season, @seasons)
      and @seasons.any(other => other.id != season.id and is_same_name(other.name, season.name)) {
    fail NameTaken {}
  }

  formers = @formers_of(season)
  booklets = @booklets_of(formers)
  if @season(season.id) is not none and not booklets.all(booklet => agreed.has(booklet)) {
    fail TakesBooklets { booklets }
  }

  // So on a rename, each booklet that's about to be handed on has been agreed to.
  prove is_drawn or every made in @made { agreed.has(made) or not is_booklet_of(made, formers) }
  prove is_drawn or every mark in @begun {
    agreed.has(mark.booklet()) or not is_booklet_of(mark.booklet(), formers)
  }

  match @seasons.find_where(other => other.id == season.id) {
    some(index) => @seasons[index] = season
    none => @seasons.push(season)
  }

  @retired.retain(other => other.id != season.id)
  if not formers.is_empty() { @inherit_booklets(formers, season) }
}

pub fn House.remove_season(edit self, id: SeasonId) {
  claim @made == old @made
  claim every other in old @seasons { @seasons.has(other) == (other.id != id) }
  claim every other in old @seasons { other.id != id or @retired.has(other) }
  claim every other in old @retired { @retired.has(other) }
  claim every other: Rule {
    @rules.has(other)
      == ((old @rules).has(other) and other.pair.fixed != id and other.pair.movable != id)
  }

  index = @seasons.find_where(season => season.id == id) else return
  @retired.push(@seasons.remove(index))
  @rules.retain(rule => not rule.pair.has(id))
}

// It's among these seasons already, under this very name.
fn keeps_its_name(season: Season, among: [Season]) -> Bool {
  among.any(was => was.id == season.id and was.name == season.name)
}

// Returns the removed seasons whose place this one would take if it were saved. Older records may
// have several of one name.
fn House.formers_of(self, heir: Season) -> List<SeasonId> {
  spec keeps_name = (@seasons + @retired).any(was => was.id == heir.id and was.name == heir.name)
  claim every id: SeasonId {
    result.has(id)
      == (not keeps_name
        and id != heir.id
        and @retired.any(other => other.id == id and is_namesake(other, heir)))
  }

  // Only a new name inherits. Unlike in `save_season`, a removed season's own name counts as kept,
  // since coming back under it doesn't make it any of its namesakes.
  if keeps_its_name(heir, @seasons) or keeps_its_name(heir, @retired) { return [] }

  @retired
    .filter(
      other => other.id != heir.id
        and other.cycle() == heir.cycle()
        and is_same_name(other.name, heir.name)
    )
    .map(other => other.id)
}

// Lists these seasons' booklets, made and then begun, with none twice.
fn House.booklets_of(self, ids: [SeasonId]) -> List<Booklet> {
  claim every booklet: Booklet {
    result.has(booklet)
      == (is_booklet_of(booklet, ids)
        and (@made.has(booklet) or @begun.any(mark => mark.booklet() == booklet)))
  }

  var found = List<Booklet>()
  for booklet in @made + @begun.map(mark => mark.booklet()) {
    if ids.any(id => booklet.pair().has(id)) and not found.has(booklet) { found.push(booklet) }
  }

  found
}

// A season that's removed and then drawn again is still the same feast. It takes over the old one's
// booklets, made or begun, which would otherwise be copied a second time.
fn House.inherit_booklets(edit self, formers: [SeasonId], heir: Season) {
  proved require @seasons.has(heir)
  proved require every id in formers {
    @retired.any(other => other.id == id and is_namesake(other, heir))
  }

  claim @seasons == old @seasons and @rules == old @rules
  claim every other in old @retired { @retired.has(other) or is_namesake(other, heir) }
  claim is_handed_on(old @made, @made, formers, heir.id)
  claim keeps_booklets(old @made, @made, old @retired, @seasons)
  claim are_marks_handed_on(old @begun, @begun, @made, formers, heir.id)
  claim every booklet in old @made { @made.has(booklet) or is_booklet_of(booklet, formers) }
  claim every mark in old @begun {
    @begun.has(mark) or is_booklet_of(mark.booklet(), formers) or @made.has(mark.booklet())
  }

  claim if (old @made).all(booklet => not is_booklet_of(booklet, formers))
      and (old @begun).all(mark => not is_booklet_of(mark.booklet(), formers)) {
    @made == old @made and @begun == old @begun
  }

  @retired.retain(other => not formers.has(other.id))
  prove every earlier in @made {
    is_known(with_heir(earlier.pair(), formers, heir.id), @seasons, @retired)
  }

  prove every mark in @begun {
    is_known(with_heir(mark.pair, formers, heir.id), @seasons, @retired)
  }

  @made = heirs.handed_on(@made, formers, heir.id)
  @begun = heirs.marks_handed_on(@begun, @made, formers, heir.id)
}

// The rest are the words of the claims on `save_season`.

// Any other booklet is still on the shelf, or still has its marks unless it's now made.
spec fn moves_only(agreed: [Booklet], before: House, after: House) -> Bool {
  before.made.all(booklet => after.made.has(booklet) or agreed.has(booklet))
    and every mark in before.begun {
      after.begun.has(mark) or agreed.has(mark.booklet()) or after.made.has(mark.booklet())
    }
}

// Its id isn't the other cycle's, and its name is either free or the one that it's listed under.
spec fn fits_in(season: Season, house: House) -> Bool {
  is_in_other_cycle = any other in house.seasons + house.retired {
    other.id == season.id and (other.anchor is :pascha(_)) != (season.anchor is :pascha(_))
  }

  is_name_taken = any other in house.seasons {
    other.id != season.id and is_same_name(other.name, season.name)
  }

  is_name_new = house.seasons.all(was => was.id != season.id or was.name != season.name)
  not is_in_other_cycle and not (is_name_new and is_name_taken)
}

// No other season comes or goes, and none that was removed is forgotten but its namesakes.
spec fn keeps_the_others(season: Season, before: House, after: House) -> Bool {
  before.seasons.all(other => other.id == season.id or after.seasons.has(other))
    and after.seasons.all(other => other == season or before.seasons.has(other))
    and every other in before.retired {
      after.retired.has(other) or other.id == season.id or is_namesake(other, season)
    }
}

// No booklet on the shelf is still under a removed season of this one's name.
spec fn leaves_none_behind(season: Season, removed: [Season], made: [Booklet]) -> Bool {
  every former in removed {
    if is_namesake(former, season) { made.all(booklet => not booklet.pair().has(former.id)) }
  }
}
