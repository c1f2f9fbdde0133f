// The tabs under the chart.
import widgets/tabs
import ../job_list { JobList }
import ../meeting_list { MeetingList }
import ./rule_book { RuleBook }
import ./scriptorium { Scriptorium }
import ./season_book { SeasonBook }
import ./shelf { Shelf }

table Book    | title: Str {
  work        | "The year’s work"
  seasons     | "Seasons"
  rules       | "House rules"
  shelf       | "Shelf"
  scriptorium | "Scriptorium"
}

var open = Book.work

pub fn show_meeting(number: Int) {
  @open = :work
  Window.focus("meeting-{number}")
}

pub view Books() {
  <tabs.Tabs
    id="books"
    aria-label="The house’s books"
    items={Book.all}
    selected={@open}
    on.select={@open = value}
  >
    view label(book) { {book.title} }
  </tabs.Tabs>
  <tabs.Panel id="books">
    match @open {
      :work => <div class="agenda"><MeetingList/><JobList/></div>
      :seasons => <SeasonBook/>
      :rules => <RuleBook/>
      :shelf => <Shelf/>
      :scriptorium => <Scriptorium/>
    }
  </tabs.Panel>
}
