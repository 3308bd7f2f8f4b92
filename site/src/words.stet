// How amounts are worded, wherever they're shown.
import ./rules/ground { Ground }

pub fn minutes(count: Int) -> Text {
  if count < 60 { return "{count} min" }
  if count % 60 == 0 { "{count / 60} h" } else { "{count / 60} h {count % 60} min" }
}

pub fn duration(seconds: Int) -> Text { minutes(seconds.ceil_div(60)) }

// Time in hand is rounded down, and time that's lacking is rounded up.
pub fn spare(seconds: Int) -> Text {
  if seconds >= 0 { "{minutes(seconds / 60)} to spare" } else { "{duration(-seconds)} short" }
}

fn slope(percent: Int) -> Text {
  if percent == 0 { return "level" }
  if percent > 0 { "{percent}% up" } else { "{-percent}% down" }
}

pub fn ground(stretch: Ground) -> Text {
  "{stretch.length} mi · {slope(stretch.slope)} · {stretch.surface.noun}"
}

expect [minutes(59), minutes(60), minutes(125)] == ["59 min", "1 h", "2 h 5 min"]
expect [spare(119), spare(0), spare(-1)] == ["1 min to spare", "0 min to spare", "1 min short"]
