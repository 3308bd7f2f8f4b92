// Makes drawn edits and choices in a person's form. A plain model keeps just what the leader last
// entered for each limit.
import random { Rng }
import test_tabs { BrowserTab }
import ../pages { open_with, simple_plan }

with test_tabs

const width = "Width needed (in)"
const slope = "Steepest slope (%)"
const labels: List<Text> = [width, slope, "Gravel", "Rocky", "Sand or mud", "Steps"]

// Limits by their labels, each as a number that's larger where the limit is looser.
type Looseness = Map<Text, Int>

fn guesses(equipment: Equipment) -> Looseness {
  limits = equipment.usual_limits()
  var found: Looseness = Map.of(Surface.all, it => (it.label, Int(limits.surfaces.has(it))))
  found["Steps"] = Int(limits.takes_steps)
  found[width] = -limits.width
  found[slope] = limits.steepest
  found
}

// It's none for an empty field.
fn read_back(tab: BrowserTab, label: Str) -> Int? {
  if label == width { return -(try tab.value(label).to_int()) }
  if label == slope { tab.value(label).to_int() } else { Int(tab.is_checked(label)) }
}

// A number is often some equipment's guess, where it's hardest to tell that it was entered.
fn edit_limit(tab: BrowserTab, label: Str, edit rng: Rng) {
  if label != width and label != slope { return tab.click(label) }
  guess = guesses(Equipment.all[rng.below(4)])[label].abs()
  tab.type(label, ["", "{guess}", "{guess + rng.below(9) - 4}"][rng.below(3)])
  tab.focus("Name")
}

test "whatever is chosen, edited, emptied or saved, a limit is never looser than it was entered" {
  set_time_limit(120s)
  var rng = random.new(each(0..12))
  var entered: Looseness = Map(), last_shown = guesses(:handcycle), chosen = Equipment.handcycle
  tab = open_with(simple_plan())
  for button in ["Group", "Edit Hal"] { tab.click(button) }
  for _ in 0..25 {
    match rng.below(5) {
      0 | 1 => {
        label = labels[rng.below(labels.size)]
        edit_limit(tab, label, edit rng)
        now = read_back(tab, label) else continue
        if now != last_shown[label] { entered[label] = now }
      }
      2 if labels.all(label => read_back(tab, label) is not none) => for button in [
        "Save", "Edit Hal",
      ] {
        tab.click(button)
      }
      else => {
        chosen = Equipment.all.filter(other => other != chosen)[rng.below(3)]
        tab.type("Equipment", chosen.label)
      }
    }

    for label in labels {
      now = read_back(tab, label) else continue
      guess = guesses(chosen)[label]
      own = entered.get(label) else guess

      // One that was entered as looser than this guess may stay, or give way to the guess.
      expect now == own or (own > guess and now == guess)
      last_shown[label] = now
    }
  }
}
