// The part of the rule dialog that says what's to be done.
import ../days { Weekday }
import ../editing { Problem }
import ../planner
import ../rules { Pair, Ruling }
import ../seasons { Cycle, Length }
import ../words
import ./parts { OffsetEntry, OffsetFields }

pub table Kind | label: Str {
  combine      | "Combine them, with a booklet"
  usual_books  | "Sing both from the usual books"
  transfer     | "Transfer one of them"
}

pub type Target = before | after | pascha | previous | next

// It has every kind's fields, so that nothing typed is lost while another kind is tried.
pub data RulingEntry {
  kind: Kind = :combine,
  copying_days: Length? = 12,
  mover: Cycle = :fixed,
  target: Target = :after,
  gap: Length? = 1,
  from_pascha: OffsetEntry = OffsetEntry(1),
  weekday: Weekday = 6,
}

pub fn RulingEntry.new(ruling: Ruling) -> RulingEntry {
  match ruling {
    :combine(copying_days) => RulingEntry { copying_days }
    :usual_books => RulingEntry { kind: :usual_books }
    :transfer(mover, :before(gap)) => RulingEntry { kind: :transfer, mover, target: :before, gap }
    :transfer(mover, :after(gap)) => RulingEntry { kind: :transfer, mover, target: :after, gap }
    :transfer(mover, :pascha(offset)) => RulingEntry {
      kind: :transfer,
      mover,
      target: :pascha,
      from_pascha: OffsetEntry(offset),
    }
    :transfer(mover, :previous(weekday)) => RulingEntry {
      kind: :transfer,
      mover,
      target: :previous,
      weekday,
    }
    :transfer(mover, :next(weekday)) => RulingEntry {
      kind: :transfer,
      mover,
      target: :next,
      weekday,
    }
  }
}

pub fn RulingEntry.ruling(self) -> Ruling {
  match (@kind, @target) {
    (:combine, _) =>
      :combine(@copying_days else fail Problem("Say how many days it takes to copy."))
    (:usual_books, _) => :usual_books
    (:transfer, :before) => :transfer(@mover, :before(@checked_gap()))
    (:transfer, :after) => :transfer(@mover, :after(@checked_gap()))
    (:transfer, :pascha) => :transfer(@mover, :pascha(@from_pascha.offset()))
    (:transfer, :previous) => :transfer(@mover, :previous(@weekday))
    (:transfer, :next) => :transfer(@mover, :next(@weekday))
  }
}

fn RulingEntry.checked_gap(self) -> Length {
  @gap else fail Problem("Say how many days {@target.name} it.")
}

test "a ruling that's opened and saved is unchanged" (ruling: Ruling) {
  expect RulingEntry(ruling).ruling() == ruling
}

pub view RulingFields(pair: Pair, edit entry: RulingEntry) {
  <fieldset>
    <legend>"When they meet"</legend>
    for kind in Kind.all {
      <label>
        <input
          type="radio"
          name="kind"
          checked={@entry.kind == kind}
          on.change={@entry.kind = kind}
        />
        {kind.label}
      </label>
    }
  </fieldset>
  match @entry.kind {
    :combine => <label>
      "Days of copying"<input inputmode="numeric" required value={edit @entry.copying_days}/>
    </label>
    :usual_books => {}
    :transfer => <TransferFields pair={pair} entry={edit @entry}/>
  }
}

view TransferFields(pair: Pair, edit entry: RulingEntry) {
  live staying = planner.records.name_of(pair.id_in(@entry.mover.other()))

  <div class="fields">
    <label>
      "Transfer"
      <select value={edit @entry.mover}>
        for cycle in Cycle.all {
          <option value={cycle.name}>{planner.records.name_of(pair.id_in(cycle))}</option>
        }
      </select>
    </label>
    <label>
      "To"
      <select value={edit @entry.target}>
        <option value="before">"before {@staying}"</option>
        <option value="after">"after {@staying}"</option>
        <option value="pascha">"a day counted from Pascha"</option>
        <option value="previous">"the previous chosen weekday"</option>
        <option value="next">"the next chosen weekday"</option>
      </select>
    </label>
    match @entry.target {
      :before | :after => <label>
        "Days {@entry.target.name}"<input inputmode="numeric" required value={edit @entry.gap}/>
      </label>
      :pascha => <OffsetFields entry={edit @entry.from_pascha}/>
      :previous | :next => <label>
        "Weekday"
        <select value={edit @entry.weekday}>
          for weekday in words.week {
            <option value="{weekday}">{words.weekday_name(weekday)}</option>
          }
        </select>
      </label>
    }
  </div>
}
