// Saved records that the page can't read. They may be the house's only copy.
import browser
import storage
import ./house
import ./planner { records_key }

// The newest is first. This tab's own saves only set one aside, so they don't change the list.
var texts = held_by_browser()
live other_tabs = storage.watch(records_key, on.outside_change: @texts = held_by_browser())

// At the next save, the slot copies such a text to "house.unread", or "house.unread.2" and so on.
fn held_by_browser() -> List<Text> {
  set_aside = Storage.keys(:local)
    .filter(key => key.starts_with("{records_key}.unread"))
    .sorted_by(key => key.size)
    .reversed()
    .filter_map(key => Storage.get(:local, key))
  saved = Storage.get(:local, records_key) else return set_aside
  if house.from_json(saved) is not none { return set_aside }

  [saved] + set_aside.filter(text => text != saved)
}

pub view UnreadableWarning() {
  <div class="alert danger row" role="alert">
    <p>
      "The records in this browser couldn’t be read, so this is the sample house. "
      "They’ll be kept after your next change, and you can download them here or under Scriptorium."
    </p>
    if @texts.first() is some(text) { <Download age={0} text={text}/> }
  </div>
}

pub view UnreadableRecords() {
  if not @texts.is_empty() {
    <p>"This browser also holds records that couldn’t be read."</p>
    <div class="row">
      for age, text in @texts key age { <Download age={age} text={text}/> }
    </div>
  }
}

view Download(age: Int, text: Str) {
  <button on.click={Files.download(File([text], "unreadable-feasts.json"))}>
    if age == 0 { "Download the unreadable records" } else { "Download earlier ones ({age})" }
  </button>
}
