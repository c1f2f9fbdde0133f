// The controls that change the year, and that year's date of Pascha.
import icons { Icon }
import ./calendar
import ./editing
import ./phrases
import ./planner
import ./year_strip { YearStrip }

pub view YearBar() {
  <section class="year-bar" aria-label="Choose a year">
    <div class="year-picker">
      <button
        class="ghost icon"
        aria-label="Previous year"
        data-tip="Previous year"
        data-tip-keys="["
        disabled={planner.year == calendar.first_year}
        on.click={planner.show_year(planner.year - 1)}
      >
        <Icon name={icons.chevron_left}/>
      </button>
      <input
        aria-label="Year shown"
        inputmode="numeric"
        value={planner.year}
        on.change={planner.show_year(value)}
      />
      <button
        class="ghost icon"
        aria-label="Next year"
        data-tip="Next year"
        data-tip-keys="]"
        disabled={planner.year == calendar.last_year}
        on.click={planner.show_year(planner.year + 1)}
      >
        <Icon name={icons.chevron_right}/>
      </button>
    </div>
    <div class="pascha-date">
      <h2>"Pascha, {planner.dates.date(planner.shown.pascha)}"</h2>
      <p>
        "{planner.records.calendar.label}. {phrases.pascha_source(planner.records, planner.dates)}."
      </p>
      <button class="link" on.click={editing.open(:pascha(planner.year))}>
        "Enter Pascha’s date"
      </button>
    </div>
    <YearStrip/>
  </section>
}
