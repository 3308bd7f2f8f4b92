// How things are worded, wherever they're shown.
import ./rules/ground { Ground }
import ./rules/group { Member }
import ./rules/hike { Event }
import ./rules/trail { HelperSpot, Trail }

pub fn minutes(count: Int) -> Text {
  if count < 60 { return "{count} min" }
  if count % 60 == 0 { "{count / 60} h" } else { "{count / 60} h {count % 60} min" }
}

pub fn duration(seconds: Int) -> Text { minutes(seconds.ceil_div(60)) }

// Time in hand is rounded down, and time that's lacking is rounded up.
pub fn spare(seconds: Int) -> Text {
  if seconds >= 0 { "{minutes(seconds / 60)} to spare" } else { "{duration(-seconds)} short" }
}

fn slope(percent: Int) -> Text {
  if percent == 0 { return "level" }
  if percent > 0 { "{percent}% up" } else { "{-percent}% down" }
}

pub fn ground(stretch: Ground) -> Text {
  "{stretch.length} mi · {slope(stretch.slope)} · {stretch.surface.noun}"
}

pub fn listed(names: [Text]) -> Text {
  if names.size < 2 { return names.join("") }
  "{names[..names.size - 1].join(", ")} and {names[names.size - 1]}"
}

// Returns each person whose equipment can't use the ground, with the reason.
pub fn barred(stretch: Ground, members: [Member]) -> List<Text> {
  members.filter_map(member => {
    reason = match try member.barrier(stretch) {
      :steps => "steps"
      :too_narrow => "too narrow"
      :too_steep => "too steep"
      :surface => stretch.surface.noun
    }

    some("{member.name} ({reason})")
  })
}

pub fn helper_jobs(spot: HelperSpot?, stretch: Ground, members: [Member]) -> Text? {
  var jobs = List<Text>()
  if spot?.note.trim() is some(note) { jobs.push("{note.strip_suffix(".") else note}.") }
  helped = barred(stretch, members)
  if not helped.is_empty() { jobs.push("Help {listed(helped)}.") }
  if jobs.is_empty() { none } else { jobs.join(" ") }
}

pub fn capitalized(words: Str) -> Text { words[..1].upper_ascii() + words[1..] }

// Names a tick, as in "Undo reaching the lake?".
pub fn tick(event: Event, trail: Trail) -> Text {
  match event {
    :set_off(:out(leg)) => "setting off for {trail.name_of(leg + 1)}"
    :set_off(:back(leg)) => "heading back to {trail.name_of(leg)}"
    :set_off(:shortcut(index)) => "heading home by {trail.shortcuts[index].name}"
    :set_off(:retreat(_)) | :turn_round(_, _) => "turning around"
    :pause => "stopping for a rest"
    :resume => "moving on again"
    :arrive(landmark, _) => "reaching {trail.name_of(landmark)}"
  }
}

expect listed(["Al", "Bo", "Cy"]) == "Al, Bo and Cy"
expect [minutes(59), minutes(60), minutes(125)] == ["59 min", "1 h", "2 h 5 min"]
expect [spare(119), spare(0), spare(-1)] == ["1 min to spare", "0 min to spare", "1 min short"]
