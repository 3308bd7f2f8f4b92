// The day's start, deadline and margin, and how the time up to the deadline would be spent.
import ../rules/forecast { spare }
import ../rules/trips { Situation, Trip }
import ../state
import ../words

table Use | label: Str {
  moving  | "Moving"
  rests   | "Rests"
  stops   | "Stops"
  spare   | "Spare"
  margin  | "Margin"
}

data Segment { key use: Use, minutes: Int }

// The time on the move takes up the rounding, so that the trip's parts add up to its whole.
fn segments_of(situation: Situation, trip: Trip) -> List<Segment> {
  (rests, stops) = (trip.rest_seconds() / 60, trip.stop_seconds() / 60)
  [
    Segment { use: :moving, minutes: trip.schedule.seconds().ceil_div(60) - rests - stops },
    Segment { use: :rests, minutes: rests },
    Segment { use: :stops, minutes: stops },
    Segment { use: :spare, minutes: max(spare(situation, trip), 0) / 60 },
    Segment { use: :margin, minutes: situation.margin / 60 },
  ]
}

pub view Budget(situation: Situation, trip: Trip) {
  live segments = segments_of(situation, trip)

  <section class="panel budget">
    <h2>"Time before the storms"</h2>
    <TimeFields/>
    <div class="bar" aria-hidden="true">
      for segment in @segments if segment.minutes > 0 {
        <span data-use={segment.use.name} style.flex-grow="{segment.minutes}"></span>
      }
    </div>
    <dl>
      for segment in @segments {
        <div data-use={segment.use.name}>
          <dt>{segment.use.label}</dt><dd>{words.minutes(segment.minutes)}</dd>
        </div>
      }
    </dl>
  </section>
}

view TimeFields() {
  <div class="fields">
    if state.hike is none {
      <label>
        "Leave at" <input type="time" value={state.plan.start} on.change={state.set_start(value)}/>
      </label>
    }
    <label>
      "Be down by"
      <input type="time" value={state.plan.deadline} on.change={state.set_deadline(value)}/>
    </label>
    <label>
      "Margin (minutes)"
      <input
        inputmode="numeric"
        value={state.plan.margin_minutes}
        on.change={state.set_margin(value)}
      />
    </label>
  </div>
}
