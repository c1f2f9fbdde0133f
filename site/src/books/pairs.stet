// What the lists of rules and of booklets share.
import ../outlook
import ../planner
import ../rules { Pair }
import ../seasons { Cycle, SeasonId }

pub view PairPicker(button: Str, on.pick: Pair, children: view() = view() {}) {
  var fixed: SeasonId? = none
  var movable: SeasonId? = none

  <form
    class="row pair-picker"
    on.submit={
      if @fixed is some(fixed) and @movable is some(movable) { on.pick(Pair { fixed, movable }) }
    }
  >
    <SeasonSelect cycle={:fixed} chosen={edit @fixed}/>
    <i>"with"</i>
    <SeasonSelect cycle={:movable} chosen={edit @movable}/>
    children()
    <button>{button}</button>
  </form>
}

view SeasonSelect(cycle: Cycle, edit chosen: SeasonId?) {
  <select aria-label="A {cycle.name} season" required value={edit @chosen}>
    <option value="">"A {cycle.name} season…"</option>
    for season in planner.records.seasons_of(cycle) {
      <option value="{season.id}">{season.name}</option>
    }
  </select>
}

pub view YearLink(year: Int?) {
  if year is some(number) {
    <button class="link" data-tip="Show this year" on.click={show(number)}>"{number}"</button>
  } else {
    <span class="muted">"Not in {outlook.years_searched} years"</span>
  }
}

fn show(year: Int) {
  planner.show_year(year)
  Window.scroll_into_view("chart")
}
