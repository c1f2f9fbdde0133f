// The marks by which a meeting is known in both the chart and the lists.
import ./meetings { Outcome }
import ./planner
import ./rules { Pair }

// The combination that the pointer is on, which is lit wherever it shows.
pub var lit: Pair? = none

pub fn light(pair: Pair?) { @lit = pair }

pub table outcome_class(outcome: Outcome) -> Literal {
  :undecided(_)                      => "undecided"
  :combined(_)                       => "combined"
  :usual_books or :transferred(_, _) => "settled"
}

pub view PairName(pair: Pair) {
  <span class="name fixed">{planner.records.name_of(pair.fixed)}</span>
  <i>" with "</i>
  <span class="name movable">{planner.records.name_of(pair.movable)}</span>
}
