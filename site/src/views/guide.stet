// The screen that the leader hikes by.
import ../rules/forecast { advise }
import ../rules/trips { Situation }
import ../state
import ./budget { Budget }
import ./landmarks { Landmarks }
import ./profile { Profile }
import ./verdict { Preview }

pub view Guide() {
  if state.situation is some(situation) { <Outlook situation={situation}/> }
}

view Outlook(situation: Situation) {
  live forecast = advise(situation)

  <div class="guide">
    <section class="hero">
      <Preview situation={situation} forecast={@forecast}/>
      <Profile situation={situation} forecast={@forecast}/>
    </section>
    <div class="pile">
      <Budget situation={situation} trip={@forecast.trip}/>
      <Landmarks situation={situation} forecast={@forecast}/>
    </div>
  </div>
}
