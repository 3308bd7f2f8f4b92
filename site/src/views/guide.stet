// The screen that the leader hikes by.
import ../announcements { announcements }
import ../rules/forecast { Forecast }
import ../rules/trips { Situation }
import ../state
import ./budget { Budget }
import ./callouts { Callouts }
import ./fix_ticks { Reminder }
import ./hike_bar { HikeBar }
import ./itinerary { Itinerary }
import ./landmarks { Landmarks }
import ./learned { Learned }
import ./profile { Profile }
import ./shorter_stop { ShorterStop }
import ./verdict { Advisor }

pub view Guide(situation: Situation, forecast: Forecast) {
  <div class="sides">
    <section class="hero whole" tabindex="-1">
      if state.hike is some(hike) { <HikeBar hike={hike} trip={forecast.trip}/> }
      <Advisor situation={situation} forecast={forecast}/>
      <ShorterStop situation={situation} forecast={forecast}/>
      if state.hike is some(hike) {
        <Callouts
          announcements={announcements(situation, forecast.trip, state.progress.is_moving)}
        />
        <Reminder ticks={hike.entries}/>
      }
      <Profile situation={situation} forecast={forecast}/>
    </section>
    if state.hike is some(hike) and state.progress.is_finished() {
      <div class="whole"><Learned situation={situation} hike={hike}/></div>
    } else {
      <Details situation={situation} forecast={forecast}/>
    }
  </div>
}

view Details(situation: Situation, forecast: Forecast) {
  <div class="pile">
    <Budget situation={situation} trip={forecast.trip}/>
    if not forecast.options.is_empty() { <Landmarks situation={situation} forecast={forecast}/> }
    if state.hike is some(hike) { <Learned situation={situation} hike={hike}/> }
  </div>
  if not forecast.trip.stages.is_empty() { <Itinerary situation={situation} trip={forecast.trip}/> }
}
