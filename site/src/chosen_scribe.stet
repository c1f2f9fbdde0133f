// Which scribe is being renamed, while another tab may be changing the list.
//
// A scribe has no id, so he's known by his name and his place. A removal moves people up, and a
// newcomer goes at the end. So there are three things that the other tab may have done:
//
// 1. Removed or renamed him, and then given his name to someone else. The list may end up looking
//    as it did, so he has to be seen to go. `has_gone` remembers that.
// 2. Done the same while this tab slept, so that he was never seen to go. A newcomer with his name
//    then shows further down the list, and `namesakes_below` no longer agrees.
// 3. Removed people above him. He's then the nearest of his name, from his old place upward.

pub type ChosenScribe {
  pub readonly name: Text,
  pub readonly place: Size,
  pub readonly has_gone: Bool = false,

  // This is 0, unless a copy that was edited by hand repeats his name.
  namesakes_below: Size,
}

// Why he can't be found.
pub type Missing = gone | uncertain

pub fn ChosenScribe.new(name: Str, place: Size, scribes: [Text]) -> ChosenScribe {
  ChosenScribe { name, place, namesakes_below: count_below(name, place, scribes) }
}

// This has to be shown each list that the tab hears of.
pub fn ChosenScribe.watch(edit self, scribes: [Text]) {
  if not scribes.has(@name) { @has_gone = true }
}

pub fn ChosenScribe.place_in(self, scribes: [Text]) -> Size {
  claim if succeeds { result <= @place and scribes.get(result) == @name }

  if @has_gone { fail Missing.gone }
  if count_below(@name, @place, scribes) != @namesakes_below { fail Missing.uncertain }

  down_to_him = scribes[..min(@place + 1, scribes.size)]
  down_to_him.find_last_where(other => other == @name) else fail Missing.gone
}

fn count_below(name: Str, place: Size, scribes: [Text]) -> Size {
  scribes[min(place + 1, scribes.size)..].count(other => other == name)
}
