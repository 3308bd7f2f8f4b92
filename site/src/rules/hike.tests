import ./examples { logged, person }

const first_climb = Sample { surface: :paved, planned: 500, actual: 500 }

// The group rests on the first leg, and gives up on the second during another rest.
const ticks: List<(Int, Event)> = [
  (1060, :set_off(:out(0))),
  (1260, :pause),
  (1300, :resume),
  (1600, :arrive(1, first_climb)),
  (1670, :set_off(:out(1))),
  (1750, :pause),
  (1760, :turn_round(16, false)),
  (1850, :arrive(1, none)),
]

fn first_ticks(count: Size) -> Hike { logged(ticks[..count], started: 1000) }

fn after(count: Size, now: Int) -> Progress { first_ticks(count).progress(now) }

fn place_after(count: Size, now: Int) -> (Landmark, Way?, Int) {
  progress = after(count, now)
  (progress.landmark, progress.way, progress.moved)
}

test place_after {
  0, 1030 => (0, none, 0)
  2, 1290 => (0, :out(0), 200)
  3, 1350 => (0, :out(0), 250)
  4, 1650 => (1, none, 0)
  7, 1790 => (1, :back(1), 30)
  8, 1900 => (1, none, 0)
}

test "only a whole leg is ticked off, and all of the time is counted" {
  progress = after(8, 1900)
  expect progress.ticked == [Ticked { way: :out(0), sample: first_climb }]
  expect progress.parts == [Part { way: :out(1), moved: 80 }, Part { way: :back(1), moved: 90 }]
  expect progress.farthest == 1 and progress.is_homeward and not progress.is_finished()
  expect progress.steps.map(step => step.seconds) == [60, 200, 40, 300, 70, 80, 10, 90, 50]
  expect progress.steps.map(step => step.moving_seconds()) == [0, 200, 0, 300, 0, 80, 0, 90, 0]
}

test "a departure keeps just the legs that were ticked off before it, and still are" {
  var hike = first_ticks(5)
  hike.record_departure(person(:handcycle, 3))
  expect hike.undo(copy hike.entries)
  expect hike.departures.map(gone => gone.legs) == [1]
  expect hike.undo(copy hike.entries)
  hike.record(:arrive(1, first_climb), 1700)
  expect hike.departures.map(gone => gone.legs) == [0]
}

test "someone who's removed twice is kept once, as last entered" {
  var hike = first_ticks(3)
  hike.record_departure(person(:handcycle, 3))
  hike.record(:arrive(1, first_climb), 1600)
  hike.record_departure(person(:handcycle, 2))
  expect hike.progress(1600).departures == [Departure { member: person(:handcycle, 2), legs: 1 }]
}

test "a hike that was saved with no list of departures still opens" {
  saved = `{"started":1000,"entries":[{"at":1060,"event":{"set_off":{"out":0}}}]}`
  expect json.decode<Hike>(saved) == first_ticks(1)
}

test "a turn that an older version saved during a rest still sets the group moving" {
  saved = `{"started":0,"entries":[{"at":0,"event":{"set_off":{"out":0}}},`
    + `{"at":200,"event":"pause"},{"at":260,"event":{"turn_round":16}}]}`
  progress = json.decode<Hike>(saved).progress(300)
  expect progress.is_moving and progress.moved == 40
}

test "each kind of tick is read and written just as earlier versions saved it" {
  (event, text) = each<(Event, Text)>(
    (:set_off(:retreat(2)), `{"set_off":{"retreat":2}}`),
    (:pause, `"pause"`),
    (:resume, `"resume"`),
    (:turn_round(16, false), `{"turn_round":16}`),
    (:turn_round(16, true), `{"turn_resting":16}`),
    (:arrive(1, none), `{"arrive":[1,null]}`),
    (:arrive(1, first_climb), `{"arrive":[1,{"surface":"paved","planned":500,"actual":500}]}`),
  )
  saved = `{"started":0,"entries":[{"at":5,"event":` + text + `}],"departures":[]}`
  expect json.decode<Hike>(saved) == logged([(5, event)])
  expect json.encode(logged([(5, event)])) == saved
}
