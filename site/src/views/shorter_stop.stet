// The offer of a shorter stop. It's below the tick buttons, so that they don't move as it comes and
// goes.
import icons { Icon }
import ../rules/forecast { Forecast }
import ../rules/offers
import ../rules/trips { Situation }
import ../state
import ../verdicts

pub view ShorterStop(situation: Situation, forecast: Forecast) {
  live best = offers.offer(situation, forecast)

  if @best is some(offer) {
    leg = situation.trail.legs[offer.stop_at - 1]
    <div class="offer">
      <p>{verdicts.offer_sentence(offer, situation.trail)}</p>
      <button on.click={state.shorten_stop(offer.stop_at, leg, offer.minutes)}>
        <Icon name={icons.scissors}/>"Shorten the stop"
      </button>
    </div>
  }
}
