// One lunar cycle of years at a glance: how late Pascha is in each, and whether it leaves work.
import ./calendar { Year }
import ./paschalion
import ./plan { plan_year }
import ./planner

pub view YearStrip() {
  <div class="year-strip" role="group" aria-label="Nearby years">
    <p aria-hidden="true">
      <span>"late Pascha"</span>
      <span>"early Pascha"</span>
      <span>
        <span class="name movable">"to decide"</span>", "<span class="name copying">"to copy"</span>
      </span>
    </p>
    for year in planner.nearby_years { <YearColumn year={year}/> }
  </div>
}

view YearColumn(year: Year) {
  live plan = plan_year(planner.records, year)
  live undecided = @plan.undecided_count()
  live dates = planner.dates_in(year)
  live summary = "{year}: Pascha on {@dates.date(@plan.pascha)}, {@undecided} to decide, {@plan.jobs.size} to copy"

  <button
    class="plain"
    aria-label={@summary}
    data-tip={@summary}
    aria-pressed={year == planner.year}
    on.click={planner.show_year(year)}
  >
    <span class="lateness" style.--lateness={@plan.pascha - paschalion.limits(year).first}></span>
    <span>"{year}"</span>
    <span class="counts">
      if @undecided > 0 { <b class="movable">"{@undecided}"</b> }
      if not @plan.jobs.is_empty() { <b class="copying">"{@plan.jobs.size}"</b> }
    </span>
  </button>
}
