// A trip as a list of things that happen, each with its time.
import ./trail { Landmark, Passage }
import ./trips { Trip }

pub type Happening =
  | travel(Passage)
  | rest(names: List<Text>, seconds: Int)
  | stop(landmark: Landmark, seconds: Int)
  | turn(Landmark)
  | home

pub data Item { at: Int, happening: Happening }

pub fn agenda(trip: Trip, now: Int) -> List<Item> {
  claim result.last() is some(last)
    and last.happening is :home
    and last.at == now + trip.schedule.ahead().sum(step => Int(step.seconds))

  var items = List<Item>(), at = now, stage = 0, has_set_off = false
  for step in trip.schedule.ahead() {
    match step.activity {
      :move if not has_set_off => {
        passage = trip.stages[stage].passage
        if turns_before(trip, stage) { items.push(Item { at, happening: :turn(passage.from) }) }
        items.push(Item { at, happening: :travel(passage) })
        has_set_off = true
      }
      :arrive(_) => (stage, has_set_off) = (stage + 1, false)
      :rest(names) => items.push(Item { at, happening: :rest(names, step.seconds) })
      :stop(landmark) if step.seconds > 0 =>
        items.push(Item { at, happening: :stop(landmark, step.seconds) })
      else => {}
    }

    at += step.seconds
  }

  items + [Item { at, happening: :home }]
}

// A rest is due when nothing that takes time comes before it. The callouts, the large button and a
// turn in a rest all go by this.
pub fn Item.is_rest_due(self, now: Int) -> Bool { @happening is :rest(_, _) and @at == now }

pub fn has_rest_due(trip: Trip, now: Int) -> Bool {
  agenda(trip, now).any(item => item.is_rest_due(now))
}

fn turns_before(trip: Trip, stage: Int) -> Bool {
  stage > 0
    and trip.stages[stage - 1].passage.way is :out(_)
    and trip.stages[stage].passage.way is not :out(_)
}
