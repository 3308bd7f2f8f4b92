// The advised trip, leg by leg.
import icons { Icon }
import ../local_time { estimated_time }
import ../rules/agenda { Item, agenda }
import ../rules/trail { Passage }
import ../rules/trips { Situation, Trip }
import ../words

const folded_size = 10

pub view Itinerary(situation: Situation, trip: Trip) {
  var is_unfolded = false
  live items = agenda(trip, situation.now)

  <section class="panel itinerary">
    <h2>"Leg by leg"</h2>
    <ol>
      for i, item in @items if @is_unfolded or i < folded_size key i {
        <Line situation={situation} item={item}/>
      }
    </ol>
    if @items.size > folded_size {
      <button aria-expanded={@is_unfolded} on.click={@is_unfolded = not @is_unfolded}>
        if @is_unfolded { "Show less" } else { "Show the whole trip" }
      </button>
    }
  </section>
}

view Line(situation: Situation, item: Item) {
  <li>
    <time>{estimated_time(item.at)}</time>
    match item.happening {
      :travel(passage) => <Travel situation={situation} passage={passage}/>
      :rest(names, seconds) => {
        <span class="dot" data-topic="rest"><Icon name={icons.armchair}/></span>
        <p class="what">"Rest {words.duration(seconds)} for {words.listed(names)}"</p>
      }
      :stop(landmark, seconds) => {
        <span class="dot" data-topic="stop"><Icon name={icons.sandwich}/></span>
        <p class="what">"Stop {words.duration(seconds)} at {situation.trail.name_of(landmark)}"</p>
      }
      :turn(landmark) => {
        <span class="dot" data-topic="stop"><Icon name={icons.undo_2}/></span>
        <strong class="what">"Turn back at {situation.trail.name_of(landmark)}"</strong>
      }
      :home => {
        <span class="dot"><Icon name={icons.flag}/></span>
        <strong class="what">"Back at the trailhead"</strong>
      }
    }
  </li>
}

view Travel(situation: Situation, passage: Passage) {
  (trail, ground) = (situation.trail, passage.ground)

  <span class="dot">
    if ground.slope > 0 {
      <Icon name={icons.move_up_right}/>
    } else if ground.slope < 0 {
      <Icon name={icons.move_down_right}/>
    } else {
      <Icon name={icons.move_right}/>
    }
  </span>
  <div>
    <strong class="what">
      "To {trail.name_of(passage.to)}"
      if trail.shortcut_name(passage.way) is some(name) { " by {name}" }
    </strong>
    <small class="facts">
      "{words.ground(ground)} · {situation.readings.slowest(passage).name}’s pace"
    </small>
    if words.helper_jobs(passage.helper_spot, ground, situation.readings.members) is some(jobs) {
      <small class="helpers" data-topic="helpers"><Icon name={icons.hand_helping}/>{jobs}</small>
    }
  </div>
}
