import json
import ./choices { Choice }
import ./examples { hike_of, person, stretch, trail_of }

// Each leg takes 30 minutes.
fn level_plan() -> Plan {
  Plan { trail: trail_of(List.filled(3, stretch(1))), members: [person(:on_foot, 2)] }
}

// Times are in seconds since midnight, and the hike was started at 600.
fn level_hike(presses: [(Int, Choice)]) -> Hike { hike_of(level_plan(), presses, started: 600) }

// It's now 3630, which is in minute 60.
fn timeline(hike: Hike) -> Timeline {
  Timeline { entries: hike.entries, day: Span { first: 0, last: 1439 }, now: 3630 }
}

fn fixed(hike: Hike, fix: Fix, plan: Plan = level_plan()) -> Hike? {
  var changed = hike
  if apply(edit changed, fix, timeline(hike), plan) == :saved { return changed }
  expect changed == hike
  none
}

// Its ticks are in minutes 10, 40 and 45.
fn on_second_leg() -> Hike { level_hike([(610, :go_on), (2430, :reach), (2720, :go_on)]) }

fn time_after_retiming(index: Size, minute: Int) -> Int? {
  (try fixed(on_second_leg(), :retime(index, minute))).entries[index].at
}

test time_after_retiming {
  0, -1 => none
  0, 0  => 0
  0, 40 => 2400
  0, 41 => none
  1, 9  => none
  1, 10 => 610
  1, 45 => 2700
  1, 46 => none
  2, 39 => none
  2, 40 => 2430
  2, 60 => 3600
  2, 61 => none
  3, 50 => none
}

test "a time that's saved as it's shown changes nothing" {
  (index, minute) = each((0, 10), (1, 40), (2, 45))
  expect fixed(on_second_leg(), :retime(index, minute)) == on_second_leg()
}

test "a leg gets its new time on the move, and keeps what was planned for it" {
  var corrected = level_plan()
  corrected.trail.legs[0].ground = stretch(2, surface: :gravel)
  hike = fixed(on_second_leg(), :retime(0, 5), plan: corrected) else panic("it fits")
  expect hike.entries[1].event
    == :arrive(1, Sample { surface: :paved, planned: 1800, actual: 2130 })
  expect hike.entries.map(entry => entry.mark) == [some(:changed), none, none]
}

// The group turned a third of the way along a leg, which has since been made twice as long.
fn turn_after_retiming(index: Size, minute: Int) -> Event? {
  var corrected = level_plan()
  corrected.trail.legs[0].ground.length = 2
  hike = level_hike([(600, :go_on), (1200, :turn_round), (1800, :reach)])
  (try fixed(hike, :retime(index, minute), plan: corrected)).entries[1].event
}

test turn_after_retiming {
  0, 5  => :turn_round(25, false)
  1, 28 => :turn_round(30, false)
  1, 20 => :turn_round(34, false)
  2, 35 => :turn_round(34, false)
}

test "nothing is fixed if the ticks aren't those that were seen" {
  var hike = on_second_leg()
  hike.record(:pause, 3000)
  before = copy hike
  expect apply(edit hike, :retime(2, 40), timeline(on_second_leg()), level_plan()) == :outdated
  expect hike == before
}

fn times_after_adding_rest(start: Int, end: Int) -> List<Int>? {
  (try fixed(on_second_leg(), :add_rest(start, end))).entries.map(entry => entry.at)
}

test times_after_adding_rest {
  10, 40 => [610, 610, 2400, 2430, 2720]
  20, 21 => [610, 1200, 1260, 2430, 2720]
  45, 60 => [610, 2430, 2720, 2720, 3600]
  9, 20  => none
  20, 20 => none
  21, 20 => none
  39, 41 => none
  40, 45 => none
  30, 50 => none
  50, 61 => none
}

// The first rest has its "Move on again". The others end in an arrival, in a turn, and not yet.
fn with_four_rests() -> Hike {
  level_hike([
    (600, :go_on),
    (900, :pause),
    (960, :resume),
    (1230, :pause),
    (1800, :reach),
    (1800, :go_on),
    (2100, :pause),
    (2400, :turn_round),
    (2430, :pause),
  ])
}

test "the spells that a rest would fit in leave out standing, and any within one minute" {
  expect timeline(with_four_rests()).spells().map(spell => (spell.first, spell.last))
    == [(10, 15), (16, 20), (30, 35)]
}

fn time_of_added_resume(index: Size, minute: Int) -> Int? {
  (try fixed(with_four_rests(), :add_resume(index, minute))).entries[index + 1].at
}

test time_of_added_resume {
  3, 19 => none
  3, 20 => 1230
  3, 30 => 1800
  3, 31 => none
  6, 38 => 2280
  1, 15 => none
  5, 32 => none
  8, 50 => none
}

// Returns the number of ticks, the first leg's time on the move, and how far along the turn was.
fn after_removing_rest(index: Size) -> (Int, Int, Int?)? {
  hike = try fixed(with_four_rests(), :remove_rest(index))
  progress = hike.progress(3630)
  (
    hike.entries.size,
    progress.ticked[0].sample.actual,
    progress.percent_done_at_turn.map(percent => Int(percent)),
  )
}

test after_removing_rest {
  1 => (7, 630, 23)
  3 => (8, 1140, 23)
  6 => (8, 570, 34)
  8 => (8, 570, 17)
  2 => none
  9 => none
}

fn is_reminded(ticks: List<(Int, Choice)>) -> Bool {
  suggests_missed_tick(level_hike(ticks).entries)
}

test is_reminded {
  []                              => false
  [(600, :go_on), (1199, :reach)] => true
  [(600, :go_on), (1200, :reach)] => false
  [(600, :go_on), (700, :reach), (700, :go_on)] => false
  [(600, :go_on), (2400, :pause), (2500, :reach)] => true
  [(600, :go_on), (2400, :pause), (2500, :resume), (2500, :reach)] => false
  [(600, :go_on), (900, :pause), (950, :turn_round)] => false
  [(600, :go_on), (900, :turn_round), (901, :reach)] => false
  [(600, :go_on), (900, :turn_round), (1000, :pause), (1300, :reach)] => true
}

test "a hike that was saved before ticks had marks can be fixed, and its marks are saved" {
  saved = `{"started":600,"entries":[{"at":600,"event":{"set_off":{"out":0}}},`
    + `{"at":2400,"event":{"arrive":[1,`
    + `{"surface":"paved","planned":1800,"actual":1800}]}}],"departures":[]}`
  hike = fixed(json.decode<Hike>(saved), :retime(1, 35)) else panic("it fits")
  expect hike.progress(3630).ticked[0].sample.actual == 1500
  expect json.decode<Hike>(json.encode(hike)) == hike
}
