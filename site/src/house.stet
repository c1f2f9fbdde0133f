// All that the scribe records, and the changes that can be made to it.
import json { Json }
import ./begun { Mark, have_own_jobs }
import ./booklets { Booklet }
import ./calendar { Calendar, Year }
import ./heirs { are_marks_handed_on, is_booklet_of, is_handed_on, with_heir }
import ./names { is_same_name }
import ./needs { RehearsalDays }
import ./paschalion { Paschalion }
import ./rules { Pair, Rule, have_own_scopes }
import ./seasons { Alignment, Cycle, Season, SeasonId }
import ./terms { is_mark_of }

pub type House {
  pub calendar: Calendar = :revised,
  pub paschalion: Paschalion = Paschalion(),
  pub readonly seasons: List<Season>,

  // Seasons that have been removed are remembered, since their booklets stay on the shelf.
  pub readonly retired: List<Season> = [],
  pub readonly rules: List<Rule> = [],
  pub readonly made: List<Booklet> = [],

  // The newest mark is first.
  pub readonly begun: List<Mark> = [],
  pub scribes: List<Text>,
  pub rehearsal_days: RehearsalDays = 7,
}
  // Saved records are refused unless these hold, so a change that broke one would lose the shelf.
  claim have_own_ids(@seasons) and have_own_ids(@retired)
  claim have_own_scopes(@rules)
  claim every rule in @rules { is_among(rule.pair, @seasons) }
  claim every booklet in @made { is_known(booklet.pair(), @seasons, @retired) }

  // allow(slow-guard): a house has a few hundred seasons at most.
  claim every kept in @seasons {
    every removed in @retired { kept.id != removed.id }
  }

  // allow(slow-guard): each booklet is copied by hand, so there are never many.
  claim every i in 0..@made.size {
    every j in 0..i { @made[i] != @made[j] }
  }

  claim have_own_jobs(@begun)

  // A booklet that has been made has no mark.
  // allow(slow-guard): there are few marks, since they go when their booklet is made.
  claim every mark in @begun {
    is_known(mark.pair, @seasons, @retired) and not @made.has(mark.booklet())
  }

  // These cover any method that's added later, and no other file can write the shelf.
  claim every pub method except [mark_made, take_off_shelf, save_season] { @made == old @made }
  claim every pub method except [take_off_shelf] {
    keeps_booklets(old @made, @made, old @retired, @seasons)
  }

  claim every pub method except [
    mark_begun,
    mark_not_begun,
    mark_made,
    save_season,
    add_scribe,
    rename_scribe,
  ] { @begun == old @begun }

  // A booklet is found by its seasons' names, so nothing else may rename or forget one.
  claim every pub method except [save_season, remove_season] {
    @seasons == old @seasons and @retired == old @retired
  }

pub House is Json

pub data NameTaken {}
pub data NoSuchSeason {}
pub data NotNeeded {}
pub data HasMark { mark: Mark }
pub data TakesBooklets { booklets: List<Booklet> }
pub data SharesDay { other: Rule }

fn have_own_ids(seasons: [Season]) -> Bool {
  every i in 0..seasons.size {
    every j in 0..i { seasons[i].id != seasons[j].id }
  }
}

fn has_season(seasons: [Season], id: SeasonId, cycle: Cycle) -> Bool {
  seasons.any(season => season.id == id and season.cycle() == cycle)
}

fn is_among(pair: Pair, seasons: [Season]) -> Bool {
  has_season(seasons, pair.fixed, :fixed) and has_season(seasons, pair.movable, :movable)
}

fn is_known(pair: Pair, kept: [Season], retired: [Season]) -> Bool {
  (has_season(kept, pair.fixed, :fixed) or has_season(retired, pair.fixed, :fixed))
    and (has_season(kept, pair.movable, :movable) or has_season(retired, pair.movable, :movable))
}

// Each booklet is still on the shelf, for the same two feasts and the same days.
spec fn keeps_booklets(
  before: [Booklet],
  after: [Booklet],
  removed: [Season],
  drawn: [Season],
) -> Bool {
  every earlier in before {
    any kept in after {
      is_same_feast(earlier.fixed, kept.fixed, removed, drawn)
        and is_same_feast(earlier.movable, kept.movable, removed, drawn)
        and earlier.days == kept.days
    }
  }
}

// A feast keeps its id, unless it was removed and has been drawn again.
spec fn is_same_feast(was: SeasonId, now: SeasonId, removed: [Season], drawn: [Season]) -> Bool {
  was == now or any former in removed {
    any heir in drawn {
      former.id == was and heir.id == now and is_namesake(former, heir)
    }
  }
}

spec fn is_namesake(one: Season, other: Season) -> Bool {
  (one.anchor is :pascha(_)) == (other.anchor is :pascha(_)) and is_same_name(one.name, other.name)
}

// A new house has nothing on its shelf.
pub fn House.new(
  take seasons: List<Season>,
  take rules: List<Rule> = [],
  take scribes: List<Text> = [],
) -> House {
  require have_own_ids(seasons) and have_own_scopes(rules)
  require every rule in rules { is_among(rule.pair, seasons) }

  House { seasons, rules, scribes }
}

pub fn House.alignment(self, year: Year) -> Alignment {
  Alignment { calendar: @calendar, year, pascha: @paschalion.pascha(year) }
}

pub fn House.seasons_of(self, cycle: Cycle) -> List<Season> {
  @seasons.filter(season => season.cycle() == cycle).sorted_by(season => season.place_in_cycle())
}

// Finds a season, even one that has been removed.
pub fn House.season(self, id: SeasonId) -> Season? {
  if @seasons.first_where(season => season.id == id) is some(kept) { return kept }
  @retired.first_where(season => season.id == id)
}

pub fn House.name_of(self, id: SeasonId) -> Text { @season(id)?.name else "A removed season" }

pub fn House.unused_id(self) -> SeasonId {
  // A new season never takes another's place, or seems to have booklets that were made for another.
  claim every season in @seasons + @retired { season.id != result }
  claim every booklet in @made { booklet.fixed != result and booklet.movable != result }

  var id = 1
  while @season(id) is not none { id += 1 }

  id
}

// Returns the removed seasons whose place this one would take if it were saved. Older records may
// have several of one name, or a listed namesake, which takes nothing until it's renamed.
fn House.formers_of(self, heir: Season) -> List<SeasonId> {
  spec keeps_name = (@seasons + @retired).any(was => was.id == heir.id and was.name == heir.name)
  claim every id: SeasonId {
    result.has(id)
      == (not keeps_name
        and id != heir.id
        and @retired.any(other => other.id == id and is_namesake(other, heir)))
  }

  if @season(heir.id)?.name == heir.name { return [] }
  @retired
    .filter(
      other => other.id != heir.id
        and other.cycle() == heir.cycle()
        and is_same_name(other.name, heir.name)
    )
    .map(other => other.id)
}

// Lists these seasons' booklets, made and then begun, with none twice.
fn House.booklets_of(self, ids: [SeasonId]) -> List<Booklet> {
  claim every booklet: Booklet {
    result.has(booklet)
      == (is_booklet_of(booklet, ids)
        and (@made.has(booklet) or @begun.any(mark => mark.booklet() == booklet)))
  }

  var found = List<Booklet>()
  for booklet in @made + @begun.map(mark => mark.booklet()) {
    if ids.any(id => booklet.pair().has(id)) and not found.has(booklet) { found.push(booklet) }
  }

  found
}

// Adds a season, or replaces the one that has its id. A rename takes a removed season's booklets
// only if the scribe has agreed to each, and otherwise fails with the list to ask him about.
pub fn House.save_season(edit self, season: Season, agreed: [Booklet] = []) {
  spec is_in_other_cycle = any other in old @seasons + old @retired {
    other.id == season.id and (other.anchor is :pascha(_)) != (season.anchor is :pascha(_))
  }

  spec is_name_taken = any other in old @seasons {
    other.id != season.id and is_same_name(other.name, season.name)
  }

  spec is_name_new = (old @seasons).all(was => was.id != season.id or was.name != season.name)
  spec inherited = (old self).formers_of(season)
  spec is_drawn = (old @seasons + old @retired).all(other => other.id != season.id)
  spec is_agreed = (old self).booklets_of(inherited).all(booklet => agreed.has(booklet))

  claim fails
    == (is_in_other_cycle or (is_name_new and is_name_taken) or not (is_drawn or is_agreed))
  claim if succeeds { @seasons.has(season) } else { identical(self, old self) }
  claim every other in old @seasons { other.id == season.id or @seasons.has(other) }
  claim every other in @seasons { other == season or (old @seasons).has(other) }
  claim every other in old @retired {
    @retired.has(other) or other.id == season.id or is_namesake(other, season)
  }

  claim @rules == old @rules
  claim if inherited.is_empty() { @made == old @made and @begun == old @begun }
  claim if succeeds { is_handed_on(old @made, @made, inherited, season.id) }
  claim if succeeds {
    are_marks_handed_on(old @begun, @begun, @made, inherited, season.id)
  }

  // Whatever the others are called, a season that keeps its name can be saved, and moves nothing.
  claim if not is_name_new and not is_in_other_cycle {
    succeeds and @made == old @made and @begun == old @begun
  }

  // Renaming a season moves no booklet, made or begun, that the scribe hasn't agreed to.
  claim if not is_drawn and agreed.is_empty() { @made == old @made and @begun == old @begun }
  claim every booklet in old @made { is_drawn or @made.has(booklet) or agreed.has(booklet) }
  claim every mark in old @begun {
    is_drawn or @begun.has(mark) or agreed.has(mark.booklet()) or @made.has(mark.booklet())
  }

  // No booklet is left behind under the name of a season that's drawn again.
  claim if succeeds and is_drawn {
    every former in old @retired {
      if is_namesake(former, season) { @made.all(booklet => not booklet.pair().has(former.id)) }
    }
  }

  // An id stays in its cycle, since rules and booklets depend on that.
  opposite = season.cycle().other()
  if has_season(@seasons, season.id, opposite) or has_season(@retired, season.id, opposite) {
    fail NoSuchSeason {}
  }

  if not @seasons.any(was => was.id == season.id and was.name == season.name)
      and @seasons.any(other => other.id != season.id and is_same_name(other.name, season.name)) {
    fail NameTaken {}
  }

  formers = @formers_of(season)
  booklets = @booklets_of(formers)
  if @season(season.id) is not none and not booklets.all(booklet => agreed.has(booklet)) {
    fail TakesBooklets { booklets }
  }

  match @seasons.find_where(other => other.id == season.id) {
    some(index) => @seasons[index] = season
    none => @seasons.push(season)
  }

  @retired.retain(other => other.id != season.id)
  if not formers.is_empty() { @inherit_booklets(formers, season) }
}

// A season that's removed and then drawn again is still the same feast. It takes over the old one's
// booklets, made or begun, which would otherwise be copied a second time.
fn House.inherit_booklets(edit self, formers: [SeasonId], heir: Season) {
  proved require @seasons.has(heir)
  proved require every id in formers {
    @retired.any(other => other.id == id and is_namesake(other, heir))
  }

  claim @seasons == old @seasons and @rules == old @rules
  claim every other in old @retired { @retired.has(other) or is_namesake(other, heir) }
  claim is_handed_on(old @made, @made, formers, heir.id)
  claim keeps_booklets(old @made, @made, old @retired, @seasons)
  claim are_marks_handed_on(old @begun, @begun, @made, formers, heir.id)
  claim every booklet in old @made { @made.has(booklet) or is_booklet_of(booklet, formers) }
  claim every mark in old @begun {
    @begun.has(mark) or is_booklet_of(mark.booklet(), formers) or @made.has(mark.booklet())
  }

  claim if (old @made).all(booklet => not is_booklet_of(booklet, formers))
      and (old @begun).all(mark => not is_booklet_of(mark.booklet(), formers)) {
    @made == old @made and @begun == old @begun
  }

  @retired.retain(other => not formers.has(other.id))
  prove every earlier in @made {
    is_known(with_heir(earlier.pair(), formers, heir.id), @seasons, @retired)
  }

  prove every mark in @begun {
    is_known(with_heir(mark.pair, formers, heir.id), @seasons, @retired)
  }

  @made = heirs.handed_on(@made, formers, heir.id)
  @begun = heirs.marks_handed_on(@begun, @made, formers, heir.id)
}

pub fn House.remove_season(edit self, id: SeasonId) {
  claim @made == old @made
  claim every other in old @seasons { @seasons.has(other) == (other.id != id) }
  claim every other in old @seasons { other.id != id or @retired.has(other) }
  claim every other in old @retired { @retired.has(other) }
  claim every other: Rule {
    @rules.has(other)
      == ((old @rules).has(other) and other.pair.fixed != id and other.pair.movable != id)
  }

  index = @seasons.find_where(season => season.id == id) else return
  @retired.push(@seasons.remove(index))
  @rules.retain(rule => not rule.pair.has(id))
}

// The rule takes the place of any other for the same combination, days and years, and of the one
// that it began as, unless that outlasts it. It's refused if it would tie with any that's left.
pub fn House.revise_rule(edit self, original: Rule?, rule: Rule) {
  spec is_in_the_way = any other in old @rules {
    not is_replaced(other, original, rule)
      and other.pair == rule.pair
      and other.only_in == rule.only_in
      and rule.days.ties_with(other.days)
  }

  claim succeeds == (is_among(rule.pair, @seasons) and not is_in_the_way)
  claim if succeeds { @rules.has(rule) } else { identical(self, old self) }
  claim every other in @rules { other == rule or (old @rules).has(other) }

  // A rule that's changed doesn't stay behind and overrule what it became.
  claim if succeeds {
    every other in @rules { other == rule or not is_replaced(other, original, rule) }
  }

  // One decision never undoes another that the scribe wasn't changing.
  claim every other in old @rules { @rules.has(other) or is_replaced(other, original, rule) }

  if not is_among(rule.pair, @seasons) { fail NoSuchSeason {} }

  changed = if original is some(former) and not former.outlasts(rule) { former } else { rule }
  others = @rules.filter(other => not other.has_scope_of(rule) and not other.has_scope_of(changed))
  if others.first_where(other => rule.ties_with(other)) is some(other) { fail SharesDay { other } }

  prove have_own_scopes(others)
  @rules = others + [rule]
}

spec fn is_replaced(other: Rule, original: Rule?, rule: Rule) -> Bool {
  if is_same_scope(other, rule) { return true }
  was = original else return false
  is_same_scope(other, was)
    and (was.only_in is not none or (was.days != :any_day and rule.only_in is none))
}

spec fn is_same_scope(one: Rule, other: Rule) -> Bool {
  one.pair == other.pair and one.days == other.days and one.only_in == other.only_in
}

pub fn House.remove_rule(edit self, rule: Rule) {
  claim every other: Rule {
    @rules.has(other) == ((old @rules).has(other) and not is_same_scope(other, rule))
  }

  @rules.retain(other => not other.has_scope_of(rule))
}

pub fn House.mark_made(edit self, booklet: Booklet) {
  claim succeeds == is_known(booklet.pair(), @seasons, @retired)
  claim if succeeds { @made.has(booklet) }
  claim every earlier in old @made { @made.has(earlier) }
  claim every kept in @made { kept == booklet or (old @made).has(kept) }
  claim @begun == (old @begun).filter(mark => not is_mark_of(mark, mark.year, booklet))

  if not is_known(booklet.pair(), @seasons, @retired) { fail NoSuchSeason {} }
  if not @made.has(booklet) { @made.push(booklet) }
  @begun.retain(mark => mark.booklet() != booklet)
}

// The mark takes the place of any other for that booklet in that year.
pub fn House.mark_begun(edit self, mark: Mark) {
  claim succeeds == (is_among(mark.pair, @seasons) and not @made.has(mark.booklet()))
  claim if succeeds {
    @begun
      == [mark] + (old @begun).filter(other => not is_mark_of(other, mark.year, mark.booklet()))
  } else {
    identical(self, old self)
  }

  if not is_among(mark.pair, @seasons) or @made.has(mark.booklet()) { fail NotNeeded {} }
  @mark_not_begun(mark.year, mark.booklet())
  @begun.insert(0, mark)
}

pub fn House.mark_not_begun(edit self, year: Year, booklet: Booklet) {
  claim @begun == (old @begun).filter(mark => not is_mark_of(mark, year, booklet))

  @begun.retain(mark => not mark.is_for(year, booklet))
}

pub fn House.take_off_shelf(edit self, booklet: Booklet) {
  claim every other: Booklet {
    @made.has(other) == ((old @made).has(other) and other != booklet)
  }

  @made.retain(other => other != booklet)
}

// A scribe who was removed gets their marks back, however the name is typed this time.
pub fn House.add_scribe(edit self, name: Str) {
  claim fails == (old @scribes).any(other => is_same_name(other, name))
  claim if succeeds { @scribes == old @scribes + [name] } else { identical(self, old self) }
  claim @begun.size == (old @begun).size and every i, was in old @begun {
    is_theirs = succeeds and is_same_name(was.scribe, name)
    @begun[i] == if is_theirs { Mark { ..was, scribe: name } } else { was }
  }

  if @scribes.any(other => is_same_name(other, name)) { fail NameTaken {} }
  @scribes.push(name)
  for edit mark in @begun {
    if is_same_name(mark.scribe, name) { mark.scribe = name }
  }
}

// He keeps his marks. He can't have a name under which a removed scribe still has any.
// He's chosen by his place in the list, since a copy that was edited by hand may repeat a name.
pub fn House.rename_scribe(edit self, place: Size, name: Str) {
  require place < @scribes.size
  spec is_new = name != (old @scribes)[place]
  spec is_name_taken = any i in 0..(old @scribes).size {
    i != place and is_same_name((old @scribes)[i], name)
  }

  spec is_name_marked = any mark in old @begun {
    not (old @scribes).has(mark.scribe) and is_same_name(mark.scribe, name)
  }

  claim fails == (is_new and (is_name_taken or is_name_marked))
  claim if fails or not is_new { identical(self, old self) }
  claim identical(self, House { ..old self, scribes: @scribes, begun: @begun })
  claim @scribes.size == (old @scribes).size and every i, was in old @scribes {
    @scribes[i] == if succeeds and i == place { name } else { was }
  }

  claim @begun.size == (old @begun).size and every i, was in old @begun {
    is_his = (old @scribes).find(was.scribe) == place
    @begun[i] == if succeeds and is_new and is_his { Mark { ..was, scribe: name } } else { was }
  }

  // Two scribes share a name only if both had those names already.
  claim every i in 0..@scribes.size {
    every j in 0..i {
      if is_same_name(@scribes[i], @scribes[j]) {
        @scribes[i] == (old @scribes)[i] and @scribes[j] == (old @scribes)[j]
      }
    }
  }

  // No scribe gains or loses a begun booklet. A plan finds him by the name in its mark.
  claim every i, was in old @begun {
    @scribes.find(@begun[i].scribe) == (old @scribes).find(was.scribe)
  }

  former = copy @scribes[place]
  if name == former { return }

  for i, other in @scribes {
    if i != place and is_same_name(other, name) { fail NameTaken {} }
  }

  left =
    @begun.first_where(mark => not @scribes.has(mark.scribe) and is_same_name(mark.scribe, name))
  if left is some(mark) { fail HasMark { mark } }

  has_the_marks = @scribes.find(former) == place
  @scribes[place] = name
  if has_the_marks {
    @begun =
      @begun.map(mark => if mark.scribe == former { Mark { ..mark, scribe: name } } else { mark })
  }
}

// Reads a saved house. It may have been edited by hand, so the reader tests the type's claims.
pub fn from_json(text: Str) -> House? { json.try_decode<House>(text) }
