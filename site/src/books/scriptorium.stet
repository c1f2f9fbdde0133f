// Who copies, how early the choir needs its booklets, and which calendar the house keeps.
import unicode
import ../calendar { Calendar }
import ../chosen_scribe { ChosenScribe }
import ../editing
import ../names { is_blank_name }
import ../needs { RehearsalDays }
import ../phrases
import ../planner
import ../row_button { RowButton }
import ./records { Records }

pub view Scriptorium() {
  <div class="agenda"><Scribes/><Customs/><Records/></div>
}

view Scribes() {
  var typed = ""
  var is_taken = false

  fn add_scribe() {
    name: Text = unicode.trim(@typed)
    planner.change(house => house.add_scribe(name)) catch _ {
      @is_taken = true
      return
    }

    @typed = ""
  }

  <section>
    <header>
      <h2>"Scribes"</h2><p>"Each copies one booklet at a time, and never on a Sunday."</p>
    </header>
    <div class="leaf stack">
      if planner.records.scribes.is_empty() {
        <p>"Nothing can be copied until you add a scribe."</p>
      }
      <ul class="list scribes" tabindex="-1">
        // A row outlasts a rename, so that the focus can come back to it.
        for i, name in planner.records.scribes key i {
          <li>
            <div>{name}</div>
            <div class="row">
              <RowButton label="Rename" subject={name} on.press={open_rename(name, i)}/>
              // The key keeps the focus from passing to the Remove of whoever moves up.
              <RowButton key={name} label="Remove" subject={name} on.press={remove_scribe(name)}/>
            </div>
          </li>
        }
      </ul>
      <form class="row" on.submit={add_scribe()}>
        <label>"Another scribe"<input value={edit @typed} on.input={@is_taken = false}/></label>
        <button disabled={is_blank_name(@typed)}>"Add"</button>
      </form>
      if @is_taken {
        <p class="alert danger" role="alert">{phrases.scribe_name_taken}</p>
      }
    </div>
  </section>
}

view Customs() {
  <section>
    <header><h2>"Customs"</h2></header>
    <div class="leaf stack">
      <label>
        "Days for rehearsal"
        <input
          aria-label="Days for rehearsal"
          inputmode="numeric"
          value={planner.records.rehearsal_days}
          on.change={set_rehearsal(value)}
        />
        <small>"A booklet is due this many days before it is first sung."</small>
      </label>
      <label>
        "Calendar"
        <select
          aria-label="Calendar"
          value={planner.records.calendar}
          on.change={set_calendar(value)}
        >
          for choice in Calendar.all { <option value={choice.name}>{choice.label}</option> }
        </select>
        <small>
          "Every date on this page is by this calendar. Today is {planner.dates.date(planner.today)}."
        </small>
      </label>
    </div>
  </section>
}

fn open_rename(name: Str, place: Size) {
  editing.open(:scribe(ChosenScribe(name, place, planner.records.scribes)))
}

fn remove_scribe(name: Str) { planner.change(house => house.remove_scribe(name)) }

fn set_rehearsal(days: RehearsalDays) { planner.change(house => house.rehearsal_days = days) }

fn set_calendar(chosen: Calendar) { planner.change(house => house.calendar = chosen) }
