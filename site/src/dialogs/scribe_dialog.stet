// The dialog in which a scribe is renamed.
import unicode
import ../begun { Mark }
import ../chosen_scribe { ChosenScribe }
import ../editing { Problem }
import ../house { HasMark, House, NameTaken }
import ../names { is_blank_name }
import ../phrases
import ../planner
import ./parts { FormDialog }

pub view ScribeDialog(chosen: ChosenScribe) {
  var scribe = chosen
  var typed: Text = chosen.name

  task watch_the_list {
    restart on planner.records.scribes

    @scribe.watch(planner.records.scribes)
  }

  <FormDialog title="Rename {chosen.name}" save={() => rename(@scribe, unicode.trim(@typed))}>
    <label>"Name"<input autofocus autocomplete="off" value={edit @typed}/></label>
  </FormDialog>
}

fn rename(scribe: ChosenScribe, name: Str) {
  // If he's known to be gone, that's said first, whatever has been typed.
  if scribe.has_gone { fail gone(scribe.name) }
  if is_blank_name(name) { fail Problem("Give the scribe a name.") }
  if name == scribe.name {
    editing.close()
    return
  }

  editing.finish(house => {
    place = scribe.place_in(house.scribes) catch missing {
      fail match missing {
        :gone => gone(scribe.name)
        :uncertain => editing.outdated
      }
    }

    house.rename_scribe(place, name) catch refusal {
      fail match refusal {
        NameTaken(_) => Problem(phrases.scribe_name_taken)
        HasMark(found) => still_marked(house, found.mark)
      }
    }
  })
}

fn gone(name: Str) -> Problem {
  Problem("{name} has been removed or renamed in another tab. Cancel, and look at the list again.")
}

fn still_marked(records: House, mark: Mark) -> Problem {
  title = phrases.booklet_title(records, mark.booklet())
  Problem(
    "{mark.scribe} was removed, but “{title}” is still marked as begun by him in {mark.year}. Choose another name, or take that mark off."
  )
}
