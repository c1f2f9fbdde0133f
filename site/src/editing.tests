// Tries each button of each dialog, after another tab has changed the records under it.
import test_tabs { BrowserTab, css, open_tab, wait }
import ./fixtures { in_2027 }
import ./house { House }
import ./rules { Pair, Rule }
import ./sample { annunciation, annunciation_in_lent, sample_house }
import ./seasons { Season }
import ./visits { refusals, store_records, stored_records }

with test_tabs

table Dialog | opener: Str                                 | field: Str        | typed: Str {
  season     | "Annunciation, Thursday 25 March"           | "Name"            | "Evangelismos"
  rule       | "Change rule: Annunciation with Great Lent" | "Days of copying" | "30"
  pascha     | "Enter Pascha’s date"                       | "Day"             | "11"
}

type Meddling = other_feasts | longer_feast | other_rule | other_pascha | other_calendar | scribe

// A dialog is out of date once the other tab has changed something that it shows.
table is_outdated(dialog: Dialog, meddling: Meddling) -> Bool {
  :season or :rule | :other_feasts or :longer_feast   => true
  :rule            | :other_rule                      => true
  :pascha          | :other_pascha or :other_calendar => true
  _                | _                                => false
}

// Pascha is entered as 25 April, so that its dialog has a Remove button too.
fn first_records() -> House {
  var house = sample_house()
  house.paschalion.enter(2027, in_2027(4, 25))
  house
}

fn meddled(meddling: Meddling) -> House {
  var house = first_records()
  match meddling {
    :other_feasts => for season in copy house.seasons {
      house.save_season(Season { ..season, name: "Feast {season.id}" })
    }
    :longer_feast => house.save_season(Season { ..annunciation, length: 2 })
    :other_rule => house.revise_rule(none, Rule { pair: annunciation_in_lent, ruling: :combine(5) })
    :other_pascha => house.paschalion.enter(2027, in_2027(4, 18))
    :other_calendar => house.calendar = :julian
    :scribe => house.add_scribe("Fr Markos")
  }

  house
}

test "a dialog changes the records just if what it showed of them is still so" {
  set_time_limit(120s)
  (dialog, meddling, button) = (each(Dialog.all), each(Meddling.all), each("Save", "Remove"))
  tab = open_tab("/")
  store_records(tab, first_records())
  tab.click(dialog.opener)
  tab.type(dialog.field, dialog.typed)
  store_records(tab, meddled(meddling))
  tab.click(button)
  if is_outdated(dialog, meddling) {
    expect stored_records(tab) == meddled(meddling)
    expect refusals(tab)
      == ["This has been changed since you opened it. Cancel, and open it again."]
  } else {
    expect tab.count(css("dialog")) == 0 and stored_records(tab) != meddled(meddling)
    tab.click("Undo")
    expect stored_records(tab) == meddled(meddling)
  }
}
