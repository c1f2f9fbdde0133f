// A combination's name, with each season in the color of its cycle.
import ./planner
import ./rules { Pair }

pub view PairName(pair: Pair) {
  <span class="name fixed">{planner.records.name_of(pair.fixed)}</span>
  <i>" with "</i>
  <span class="name movable">{planner.records.name_of(pair.movable)}</span>
}
