// The scale that the chart is drawn at. It's the scribe's choice, but paper always gets the year.
//
// Printing comes about in two ways. The page's own button chooses the Year scale first, and leaves
// it chosen. The browser's menu prints without asking the page, so the chart takes that scale just
// while it does.
import ./scale { Zoom }

pub var chosen = Zoom.half
var is_printing = false

pub live drawn = if @is_printing { Zoom.year } else { @chosen }

pub fn choose(zoom: Zoom) {
  @chosen = zoom

  // A browser doesn't always say that printing is over.
  @is_printing = false
}

// The button can't leave this to `notice_printing`, since no task runs until `Window.print` has
// returned, and the labels need their room before then.
pub action print_whole_year() {
  skip if running

  @chosen = :year
  await next_draw()
  Window.print()
}

// These are two tasks since both events can come before either task has run, and one that waited
// for them in turn would miss the end.
task notice_printing {
  loop {
    await Window.wait_for(["beforeprint"])
    @is_printing = true
  }
}

task notice_printed {
  loop {
    await Window.wait_for(["afterprint"])
    @is_printing = false
  }
}
