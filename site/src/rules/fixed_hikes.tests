// Plays drawn hikes, with fixes along the way. A plain model keeps just the presses and their
// times, and the fixed hike has to match one in which those were made in the first place.
import random { Rng }
import ./choices { Choice, possible }
import ./drawn { Mix, People, Terrain, any_plan, one_of }
import ./examples { hike_of, person, situation_at, tick }
import ./fixes { Fix, Outcome, Span, Timeline, apply }
import ./forecast { Advice, advise }
import ./hike { Hike }
import ./plan { Plan }
import ./schedule { Step }

type Presses = List<(Int, Choice)>

fn put(edit presses: Presses, index: Size, minute: Int, choice: Choice) {
  shares_minute = index > 0 and presses[index - 1].0 / 60 == minute
  presses.insert(index, (if shares_minute { presses[index - 1].0 } else { minute * 60 }, choice))
}

// In a hike whose halts are all called for, a turn that's made during one leaves it running.
fn is_turn_in_rest(presses: Presses, index: Size, is_rest_due: Bool) -> Bool {
  is_rest_due and presses.get(index) is some((_, :turn_round)) and presses[index - 1].1 == :pause
}

// Returns each list of presses that the fix could mean, whether or not its times are in order.
fn readings_of(fix: Fix, presses: Presses, is_rest_due: Bool) -> List<Presses> {
  var changed = presses
  match fix {
    :retime(index, minute) => if minute != presses[index].0 / 60 {
      (_, choice) = changed.remove(index)
      put(edit changed, index, minute, choice)
    }
    :add_resume(index, minute) => {
      next = presses.get(index + 1) else return []
      is_halted = presses[index].1 == :pause or is_turn_in_rest(presses, index, is_rest_due)
      is_over =
        next.1 is :reach | :turn_round and not is_turn_in_rest(presses, index + 1, is_rest_due)
      if not is_halted or not is_over { return [] }
      put(edit changed, index + 1, minute, :resume)
    }
    :remove_rest(index) => {
      if changed.remove(index).1 != :pause { return [] }
      end = if is_turn_in_rest(presses, index + 1, is_rest_due) { index + 1 } else { index }
      if changed.get(end) is some((_, :resume)) { _ = changed.remove(end) }
    }
    :add_rest(start, end) => {
      var found = List<Presses>()
      for i, (_, choice) in presses {
        if end <= start or choice is :reach | :pause or is_turn_in_rest(presses, i, is_rest_due) {
          continue
        }

        changed = presses
        put(edit changed, i + 1, start, :pause)
        put(edit changed, i + 2, end, :resume)
        found.push(changed)
      }

      return found
    }
  }

  [changed]
}

fn modelled(fix: Fix, presses: Presses, now: Int, is_rest_due: Bool) -> Presses? {
  readings_of(fix, presses, is_rest_due).first_where(reading => {
    times = reading.map(press => press.0) + [now]
    times == times.sorted()
  })
}

// The legs are short, so that a few presses get the group down again.
const short_legs = Mix {
  legs: 3,
  terrain: Terrain { length: (20, 20), slope: (-4, 8), surfaces: [:paved, :paved, :gravel] },
  stop_minutes: [(0, 0), (0, 0), (10, 10)],
  shortcut_ends: [((2, 2), (0, 0))],
  shortcut_terrain: Terrain { length: (20, 20) },
  people: People {},
}

// Its times are near a tick's, where it matters how they're compared.
fn any_fix(edit rng: Rng, presses: Presses) -> Fix {
  index = rng.below(presses.size)
  minute = presses[index].0 / 60 + rng.below(11) - 4
  match rng.below(5) {
    0 => :add_rest(minute, minute + rng.below(5) - 1)
    1 => :add_resume(index, minute)
    2 => :remove_rest(index)
    else => :retime(index, minute)
  }
}

fn any_press(edit rng: Rng, plan: Plan, hike: Hike, now: Int) -> Choice {
  choices = possible(situation_at(plan, hike, now), hike.progress(now).is_moving)
  onward = choices.first_where(choice => choice is :go_on | :reach | :pause)
  if onward is some(choice) and rng.below(2) == 0 { choice } else { one_of(edit rng, choices) }
}

test "a fixed hike gets the advice that it would have had with those ticks at those times" (
  seed: u32,
  is_rest_due: Bool,
) {
  set_time_limit(120s)
  var rng = random.new(seed)
  var plan = any_plan(edit rng, short_legs)
  plan.members.insert(0, person(:handcycle, 3, rest_minutes: 3, rest_every: 10))
  var now = 30_000, hike = Hike { started: now }, presses: Presses = []
  while presses.size < 16 and not hike.progress(now).is_finished() {
    choice = any_press(edit rng, plan, hike, now)
    tick(edit hike, plan, choice, now, is_rest_due: is_rest_due)
    presses.push((now, choice))
    now += rng.below(if rng.below(4) == 0 { 60 } else { 600 })

    fix = any_fix(edit rng, presses)
    seen = Timeline { entries: hike.entries, day: Span { first: 0, last: 1439 }, now }
    expected = modelled(fix, presses, now, is_rest_due)
    expect apply(edit hike, fix, seen, plan)
      == if expected is none { Outcome.refused } else { :saved }
    if expected is some(changed) { presses = copy changed }

    on_time = hike_of(plan, presses, started: presses[0].0, is_rest_due: is_rest_due)
    expect hike.entries.map(it => (it.at, it.event)) == on_time.entries.map(it => (it.at, it.event))
    expect estimates(plan, hike, now) == estimates(plan, on_time, now)
  }
}

// Returns the advice, its timetable, and each landmark's return.
fn estimates(plan: Plan, hike: Hike, now: Int) -> (Advice, List<Step>, List<Int>) {
  forecast = advise(situation_at(plan, hike, now, deadline: 33_600))
  (
    forecast.advice,
    forecast.trip.schedule.ahead().list(),
    forecast.options.map(option => option.trip.back_at),
  )
}
