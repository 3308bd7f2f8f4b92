// The advice, in words that can be read at a glance.
import ../local_time { clock_time, estimated_time }
import ../rules/forecast { Forecast, spare }
import ../rules/trips { Situation }
import ../words

type Tone = go | turn | late

view Banner(tone: Tone, context: Str, headline: Str, detail: Str) {
  <div class="verdict" data-tone={tone.name}>
    <div class="advice">
      <p class="context">{context}</p>
      <h2 aria-live="polite">{headline}</h2>
      <p class="detail">{detail}</p>
    </div>
  </div>
}

pub view Preview(situation: Situation, forecast: Forecast) {
  context = "If you leave at {clock_time(situation.now)}"

  match forecast.advice {
    :go_on(turn) => {
      there = estimated_time(situation.now + forecast.trip.seconds_to(turn))
      <Banner
        tone={:go}
        context={context}
        headline="{situation.trail.name_of(turn)} is within reach"
        detail="You’d be there at {there}, and back at {estimated_time(forecast.trip.back_at)}."
      />
    }
    :turn_back => {
      best = forecast.options.map(option => spare(situation, option.trip)).max() else return
      <Banner
        tone={:late}
        context={context}
        headline="No landmark is within reach"
        detail="You’re {words.spare(best)} for even the quickest trip. Try leaving earlier."
      />
    }
  }
}
