// The advice, beside the buttons that the leader answers it with.
import ../local_time { clock_time }
import ../rules/agenda { has_rest_due }
import ../rules/choices { Choice, possible, suggested }
import ../rules/forecast { Forecast }
import ../rules/trips { Situation }
import ../state
import ../verdicts { Verdict }

pub view Advisor(situation: Situation, forecast: Forecast) {
  match state.hike {
    none => {
      <Banner
        context="If you leave at {clock_time(situation.now)}"
        verdict={verdicts.before_hike(situation, forecast)}
      >
        <button class="lead" on.click={state.start_hike()}>"Start the hike now"</button>
        <button on.click={state.start_rehearsal()}>"Rehearse it first"</button>
      </Banner>
    }
    some(hike) if state.progress.is_finished() => {
      <Banner
        context="Farthest landmark: {situation.trail.name_of(state.progress.farthest)}"
        verdict={verdicts.after_hike(hike.last_tick(), situation.deadline)}
      ></Banner>
    }
    some(_) => {
      <Banner
        context="{clock_time(situation.now)} · {whereabouts(situation, state.progress.is_moving)}"
        verdict={verdicts.during_hike(situation, forecast)}
      >
        <Choices situation={situation} forecast={forecast}/>
      </Banner>
    }
  }
}

view Banner(context: Str, verdict: Verdict, children: view()) {
  <div class="verdict" data-tone={verdict.tone.name}>
    <div class="advice">
      <p class="context">{context}</p>
      <h2 aria-live="polite">{verdict.headline}</h2>
      <p class="detail">{verdict.detail}</p>
    </div>
    <div class="choices">children()</div>
  </div>
}

view Choices(situation: Situation, forecast: Forecast) {
  live lead = suggested(situation, forecast, state.progress.is_moving)
  live others = possible(situation, state.progress.is_moving).filter(choice => choice != @lead)

  fn choose(choice: Choice) {
    state.choose(choice, has_rest_due(forecast.trip, situation.now))
  }

  if @lead is some(choice) {
    <button class="lead" on.click={choose(choice)}>
      {verdicts.label(choice, situation, forecast.advice)}
    </button>
  }
  for i, choice in @others key i {
    <button on.click={choose(choice)}>{verdicts.label(choice, situation, forecast.advice)}</button>
  }
}

fn whereabouts(situation: Situation, is_moving: Bool) -> Text {
  current = situation.underway else return "At {situation.trail.name_of(situation.landmark)}"
  next = situation.trail.name_of(current.passage.to)
  if is_moving { "On the way to {next}" } else { "Resting before {next}" }
}
