import random { Rng }
import test_tabs { BrowserTab, open_tab }
import ../pages { advice, open_with, plan_with_shortcut, shown, simple_plan, wheelchair_plan }
import ../rules/examples { stretch }
import ../rules/plan { Plan }

with test_tabs

fn editing_hal(plan: Plan) -> BrowserTab {
  tab = open_with(plan)
  for button in ["Group", "Edit Hal"] { tab.click(button) }
  tab
}

test "a form that's half filled says what's wrong, and saves nothing" {
  tab = open_with(simple_plan())
  tab.click("Group")
  tab.click("Add a person")
  tab.type("Level pace (mph)", "0")
  tab.click("Save")
  expect tab.is_visible("Enter a name.") and tab.is_visible("Enter 0.5 to 15 mph.")
  tab.click("Cancel")
  expect shown(tab, ".people h3") == ["Hal", "Wen"]
  tab.click("Add a person")
  expect tab.value("Level pace (mph)") == ""
}

test "two tabs that edit one person at once keep both changes" {
  set_time_limit(120s)
  tabs = [open_with(simple_plan()), open_tab("/")]
  for tab in tabs {
    tab.click("Group")
    tab.click("Edit Hal")
  }

  tabs[0].type("Level pace (mph)", "2")
  tabs[1].type("Rests for (min)", "12")
  tabs[0].click("Save")

  tabs[1].click("Save")
  expect shown(tabs[0], ".people dd")[..2]
    == ["2.0 mph on level pavement", "12 min after every 1 h"]
}

test "choosing other equipment doesn't lose a width that was entered" {
  set_time_limit(120s)
  var plan = plan_with_shortcut()
  plan.members[0].limits.width = 61
  tab = editing_hal(plan)
  tab.type("Equipment", "Trail wheelchair")
  if each(false, true) { tab.type("Equipment", "Handcycle") }
  for button in ["Save", "Trail"] { tab.click(button) }
  expect shown(tab, ".cuts small").last() == "Not offered. It won’t do for Hal (too narrow)."
}

test "no choice of equipment loosens a limit that was entered, and going back restores them all" {
  set_time_limit(120s)
  tab = open_with(simple_plan())
  for button in ["Group", "Edit Wen", "Gravel", "Steps"] { tab.click(button) }

  // This width and slope are also the guesses for a handcycle and for a rolling walker.
  tab.type("Width needed (in)", "36")
  tab.type("Steepest slope (%)", "10")
  for equipment in reverse Equipment.all {
    tab.type("Equipment", equipment.label)
    expect tab.value("Width needed (in)") == "36" and tab.value("Steepest slope (%)") == "10"
    expect not tab.is_checked("Gravel") and not tab.is_checked("Steps")
    expect tab.is_checked("Sand or mud") == (equipment == :on_foot)
  }
}

test "a surface stays unticked through equipment that can't use it anyway, even if that's saved" {
  set_time_limit(120s)
  var plan = wheelchair_plan(stretch(0.5, surface: :rocky))
  plan.members[0].limits.surfaces.retain(surface => surface != :rocky)
  plan.deadline.minute = 45
  tab = editing_hal(plan)
  tab.type("Equipment", "Handcycle")
  tab.type("Width needed (in)", "40")
  if each(false, true) {
    tab.click("Save")
    tab.reload()
    for button in ["Group", "Edit Hal"] { tab.click(button) }
  }

  tab.type("Equipment", "Trail wheelchair")
  expect not tab.is_checked("Rocky") and tab.value("Width needed (in)") == "40"
  for button in ["Save", "Guide"] { tab.click(button) }
  expect advice(tab)[1] == "L4 is within reach" and advice(tab)[2].starts_with("Back at 11:36 AM,")
}

test "an empty width doesn't lose the other limits" {
  set_time_limit(120s)
  tab = editing_hal(wheelchair_plan(stretch(1, surface: :gravel)))
  tab.click("Gravel")
  tab.type("Steepest slope (%)", "6")
  tab.type("Width needed (in)", "")
  tab.type("Equipment", "Handcycle")
  expect not tab.is_checked("Gravel") and tab.value("Steepest slope (%)") == "6"
  expect tab.value("Width needed (in)") == "36"
  for button in ["Save", "Guide"] { tab.click(button) }
  expect advice(tab)[1] == "L3 is within reach" and advice(tab)[2].starts_with("Back at 11:12 AM,")
}

test "a limit that another tab enters outlasts a choice of equipment in this one" {
  set_time_limit(120s)
  (tab, other) = (editing_hal(wheelchair_plan(stretch(1))), open_tab("/"))
  tab.click("Gravel")
  tab.type("Equipment", "On foot")
  for button in ["Group", "Edit Hal", "Rocky"] { other.click(button) }
  other.type("Width needed (in)", "50")
  for saving in [other, tab] { saving.click("Save") }
  expect shown(tab, ".people li:first-child dd")[2] == "50 in of width, slopes up to 35%"
  expect shown(tab, ".people li:first-child .badge")
    == ["Paved", "Boardwalk", "Packed dirt", "Sand or mud"]
}

test "a limit that was loosened comes back only with the equipment that it was for" {
  set_time_limit(120s)
  tab = editing_hal(simple_plan())
  tab.click("Steps")
  tab.type("Steepest slope (%)", "20")
  for (equipment, steepest) in [("Rolling walker", "10"), ("Handcycle", "20")] {
    tab.type("Equipment", equipment)
    expect tab.value("Steepest slope (%)") == steepest
    expect tab.is_checked("Steps") == (equipment == "Handcycle")
  }
}

const width = "Width needed (in)"
const slope = "Steepest slope (%)"
const labels: List<Text> = [width, slope, "Gravel", "Rocky", "Sand or mud", "Steps"]

// Limits by their labels, each as a number that's larger where the limit is looser.
type Looseness = Map<Text, Int>

fn guesses(equipment: Equipment) -> Looseness {
  limits = equipment.usual_limits()
  var found: Looseness = Map.of(Surface.all, it => (it.label, Int(limits.surfaces.has(it))))
  found["Steps"] = Int(limits.takes_steps)
  found[width] = -limits.width
  found[slope] = limits.steepest
  found
}

// It's none for an empty field.
fn read_back(tab: BrowserTab, label: Str) -> Int? {
  if label == width { return -(try tab.value(label).to_int()) }
  if label == slope { tab.value(label).to_int() } else { Int(tab.is_checked(label)) }
}

// A number is often some equipment's guess, where it's hardest to tell that it was entered.
fn edit_limit(tab: BrowserTab, label: Str, edit rng: Rng) {
  if label != width and label != slope { return tab.click(label) }
  guess = guesses(Equipment.all[rng.below(4)])[label].abs()
  tab.type(label, ["", "{guess}", "{guess + rng.below(9) - 4}"][rng.below(3)])
  tab.focus("Name")
}

// This makes drawn edits and choices. A plain model keeps just what the leader last
// entered for each limit.
test "whatever is chosen, edited, emptied or saved, a limit is never looser than it was entered" {
  set_time_limit(120s)
  var rng = random.new(each(0..12))
  var entered: Looseness = Map(), last_shown = guesses(:handcycle), chosen = Equipment.handcycle
  tab = editing_hal(simple_plan())
  for _ in 0..25 {
    match rng.below(5) {
      0 | 1 => {
        label = labels[rng.below(labels.size)]
        edit_limit(tab, label, edit rng)
        now = read_back(tab, label) else continue
        if now != last_shown[label] { entered[label] = now }
      }
      2 if labels.all(label => read_back(tab, label) is not none) => for button in [
        "Save", "Edit Hal",
      ] {
        tab.click(button)
      }
      else => {
        chosen = Equipment.all.filter(other => other != chosen)[rng.below(3)]
        tab.type("Equipment", chosen.label)
      }
    }

    for label in labels {
      now = read_back(tab, label) else continue
      guess = guesses(chosen)[label]
      own = entered.get(label) else guess

      // One that was entered as looser than this guess may stay, or give way to the guess.
      expect now == own or (own > guess and now == guess)
      last_shown[label] = now
    }
  }
}
