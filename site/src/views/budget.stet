// The day's limits, and how the time up to the deadline would be spent.
import ../rules/forecast { spare }
import ../rules/trips { Situation, Trip }
import ../state
import ../words

table Use | label: Str {
  moving  | "Moving"
  rests   | "Rests"
  stops   | "Stops"
  spare   | "Spare"
  margin  | "Margin"
}

data Share { key use: Use, minutes: Int }

// The time on the move takes up the rounding, so that the trip's parts add up to its whole.
fn shares(situation: Situation, trip: Trip) -> List<Share> {
  (rests, stops) = (trip.rest_seconds() / 60, trip.stop_seconds() / 60)
  [
    Share { use: :moving, minutes: trip.schedule.seconds().ceil_div(60) - rests - stops },
    Share { use: :rests, minutes: rests },
    Share { use: :stops, minutes: stops },
    Share { use: :spare, minutes: max(spare(situation, trip), 0) / 60 },
    Share { use: :margin, minutes: situation.margin / 60 },
  ]
}

pub view Budget(situation: Situation, trip: Trip) {
  live parts = shares(situation, trip)

  <section class="panel budget">
    <h2>"Time before the storms"</h2>
    <Limits/>
    <div class="bar" aria-hidden="true">
      for part in @parts if part.minutes > 0 {
        <span data-use={part.use.name} style.flex-grow="{part.minutes}"></span>
      }
    </div>
    <dl>
      for part in @parts {
        <div data-use={part.use.name}>
          <dt>{part.use.label}</dt><dd>{words.minutes(part.minutes)}</dd>
        </div>
      }
    </dl>
  </section>
}

view Limits() {
  <div class="fields">
    if state.hike is none {
      <label>
        "Leave at" <input type="time" value={state.plan.start} on.change={state.set_start(value)}/>
      </label>
    }
    <label>
      "Be down by"
      <input type="time" value={state.plan.deadline} on.change={state.set_deadline(value)}/>
    </label>
    <label>
      "Margin (minutes)"
      <input
        inputmode="numeric"
        value={state.plan.margin_minutes}
        on.change={state.set_margin(value)}
      />
    </label>
  </div>
}
