// The band between the two cycles, where each meeting has a numbered medal.
import ../books/books
import ../days { Span }
import ../highlight
import ../lanes
import ../meeting_list { outcome_class }
import ../phrases
import ../planner
import ./scale { Stretch, Zoom }

const medal_pixels = 26

pub view Seam(zoom: Zoom) {
  live meetings = planner.shown.meetings
  live packed = lanes.pack(@meetings.map(meeting => medal_room(meeting.shared, zoom)))

  <div class="seam" style.--lanes={@packed.count}>
    for i, meeting in @meetings key "{planner.year} {i}" {
      description = "Meeting {i + 1}: {phrases.title(planner.records, meeting.pair)}"
      <Stretch
        class="meeting arriving {outcome_class(meeting.outcome)}"
        class.lit={highlight.lit == meeting.pair}
        span={meeting.shared}
        origin={planner.shown.span.first}
        lane={@packed.of[i]}
      >
        <button
          class="medal plain"
          aria-label={description}
          data-tip={description}
          on.click={books.show_meeting(i + 1)}
          on.pointerenter={highlight.light(meeting.pair)}
          on.pointerleave={highlight.light(none)}
        >
          "{i + 1}"
        </button>
      </Stretch>
    }
  </div>
}

fn medal_room(shared: Span, zoom: Zoom) -> Span {
  middle = (shared.first + shared.last) / 2
  Span.between(middle, middle + medal_pixels / zoom.least_pixels)
}

// The shafts of gold that run through both cycles on the days that they share.
pub view Shafts() {
  for i, meeting in planner.shown.meetings key "{planner.year} {i}" {
    if meeting.outcome is not :transferred(_, _) {
      <Stretch
        class="shaft arriving"
        class.lit={highlight.lit == meeting.pair}
        span={meeting.shared}
        origin={planner.shown.span.first}
      />
    }
  }
}
