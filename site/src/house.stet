// All that the scribe records, and the changes that can be made to it.
import json { Json }
import unicode
import ./booklets { RehearsalDays }
import ./calendar { Calendar, Year }
import ./paschalion { Paschalion }
import ./rules { Pair, Rule }
import ./seasons { Alignment, Cycle, Season, SeasonId }

pub data House {
  calendar: Calendar = :revised,
  paschalion: Paschalion = Paschalion(),
  seasons: List<Season>,

  // Seasons that have been removed are remembered, since their booklets stay on the shelf.
  retired: List<Season> = [],
  rules: List<Rule> = [],
  made: List<Pair> = [],
  scribes: List<Text>,
  rehearsal_days: RehearsalDays = 7,
}

pub House is Json

pub data NameTaken {}
pub data NoSuchSeason {}

fn is_same_name(one: Str, other: Str) -> Bool { unicode.name_key(one) == unicode.name_key(other) }

pub fn House.alignment(self, year: Year) -> Alignment {
  Alignment { calendar: @calendar, year, pascha: @paschalion.pascha(year) }
}

pub fn House.seasons_of(self, cycle: Cycle) -> List<Season> {
  @seasons.filter(season => season.cycle() == cycle).sorted_by(season => season.place_in_cycle())
}

pub fn House.name_of(self, id: SeasonId) -> Text {
  if @seasons.first_where(season => season.id == id) is some(kept) { return kept.name }
  @retired.first_where(season => season.id == id)?.name else "A removed season"
}

pub fn House.unused_id(self) -> SeasonId {
  ((@seasons + @retired).map(season => season.id).max() else 0) + 1
}

// Adds a season, or replaces the one that has its id.
pub fn House.save_season(edit self, season: Season) {
  if @seasons.any(other => other.id != season.id and is_same_name(other.name, season.name)) {
    fail NameTaken {}
  }

  match @seasons.find_where(other => other.id == season.id) {
    some(index) => @seasons[index] = season
    none => @seasons.push(season)
  }

  @retired.retain(other => other.id != season.id)
  @inherit_booklets(season)
}

// A season that's removed and then drawn again is still the same feast. It takes over the old one's
// booklets, which would otherwise be copied a second time.
fn House.inherit_booklets(edit self, heir: Season) {
  index = @retired.find_where(
    other => other.cycle() == heir.cycle() and is_same_name(other.name, heir.name)
  ) else return
  former = @retired.remove(index).id
  for pair in replace(edit @made, []) {
    @mark_made(Pair {
      fixed: if pair.fixed == former { heir.id } else { pair.fixed },
      movable: if pair.movable == former { heir.id } else { pair.movable },
    })
  }
}

pub fn House.remove_season(edit self, id: SeasonId) {
  claim @made == old @made

  index = @seasons.find_where(season => season.id == id) else return
  @retired.push(@seasons.remove(index))
  @rules.retain(rule => not rule.pair.has(id))
}

// The rule takes the place of any other for the same combination and years. If it began as an
// exception for one year, that exception goes too. A standing rule outlasts an exception to it.
pub fn House.revise_rule(edit self, original: Rule?, rule: Rule) {
  if not is_among(rule.pair, @seasons) { fail NoSuchSeason {} }

  if original is some(former) and former.only_in is not none { @remove_rule(former) }
  @remove_rule(rule)
  @rules.push(rule)
}

pub fn House.remove_rule(edit self, rule: Rule) {
  @rules.retain(other => not other.has_scope_of(rule))
}

pub fn House.mark_made(edit self, pair: Pair) {
  claim @made.has(pair)
  claim every earlier in old @made { @made.has(earlier) }

  if not @made.has(pair) { @made.push(pair) }
}

pub fn House.mark_lost(edit self, pair: Pair) { @made.retain(other => other != pair) }

pub fn House.add_scribe(edit self, name: Str) {
  if @scribes.any(other => is_same_name(other, name)) { fail NameTaken {} }
  @scribes.push(name)
}

// Reads a saved house. It may have been edited by hand, so its ids are checked too.
pub fn from_json(text: Str) -> House? {
  house = try json.try_decode<House>(text)
  known = house.seasons + house.retired
  is_sound = Set.of(known.map(season => season.id)).size == known.size
    and Set.of(house.made).size == house.made.size
    and Set.of(house.rules.map(rule => (rule.pair, rule.only_in))).size == house.rules.size
    and house.made.all(pair => is_among(pair, known))
    and house.rules.all(rule => is_among(rule.pair, house.seasons))
  if is_sound { house } else { none }
}

fn is_among(pair: Pair, seasons: [Season]) -> Bool {
  Cycle.all.all(
    cycle => seasons.any(season => season.id == pair.id_in(cycle) and season.cycle() == cycle)
  )
}
