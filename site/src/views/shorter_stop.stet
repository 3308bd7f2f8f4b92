// The offer of a shorter stop. It's below the tick buttons, so that they don't move as it comes and
// goes.
import ../rules/forecast { Forecast }
import ../rules/offers
import ../rules/trips { Situation }
import ../verdicts

pub view ShorterStop(situation: Situation, forecast: Forecast) {
  live best = offers.offer(situation, forecast)

  if @best is some(offer) {
    <div class="offer">
      <p>{verdicts.offer_sentence(offer, situation.trail)}</p>
    </div>
  }
}
