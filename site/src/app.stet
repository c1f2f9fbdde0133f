// A monastery's year planner, which slides the cycle of Pascha over the fixed feasts.
import widgets/tooltips
import ./chart/chart { Chart }
import ./job_list { JobList }
import ./meeting_list { MeetingList }
import ./year_bar { YearBar }

view Page() {
  <main>
    <header class="masthead">
      <hgroup>
        <h1>
          <span class="fixed">"Fixed"</span>" and "<span class="movable">"Movable"</span>" Feasts"
        </h1>
        <p>"Where the two cycles meet, and when each chant booklet must be ready."</p>
      </hgroup>
    </header>
    <YearBar/>
    <Chart/>
    <div class="agenda"><MeetingList/><JobList/></div>
    <tooltips.Tooltips/>
  </main>
}
