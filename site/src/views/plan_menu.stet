// Starting a new plan, and keeping one in a file.
import browser
import icons { Icon }
import uploads { DropZone, FileButton }
import widgets/dialog
import widgets/menus { Menu, MenuItem }
import widgets/toasts
import ../rules/plan { Plan }
import ../rules/plan_file { read_plan, write_plan }
import ../rules/sample
import ../rules/trail { Trail }
import ../state
import ./hike_bar

action ask_to_replace(plan: Plan, question: Text, detail: Text) {
  skip if running

  if await dialog.confirm(question, detail: detail, accept: "Go ahead", is_destructive: true) {
    _ = state.replace_plan(plan)
  }
}

fn new_trail() {
  ask_to_replace(
    Plan { ..state.plan, title: "", trail: Trail {} },
    "Start a new trail?",
    "This one is cleared, and the group stays.",
  )
}

fn download() {
  name = if state.plan.title.is_blank() { "Hike" } else { state.plan.title.trim() }
  Files.download(File([write_plan(state.plan)], "{name}.json"))
}

pub view PlanMenu() {
  var is_opening = false
  live is_hiking = state.hike is not none

  <Menu class="ghost icon" aria-label="Plan">
    view label() { <Icon name={icons.ellipsis_vertical}/> }
    <MenuItem on.click={download()}>"Save the plan to a file"</MenuItem>
    if @is_hiking {
      <MenuItem on.click={hike_bar.end_hike()}>"End the hike, to change plans"</MenuItem>
    }
    <MenuItem disabled={@is_hiking} on.click={@is_opening = true}>"Open a plan"</MenuItem>
    <MenuItem disabled={@is_hiking} on.click={new_trail()}>"New trail, same group"</MenuItem>
    <MenuItem
      disabled={@is_hiking}
      on.click={ask_to_replace(
        Plan {},
        "Start from nothing?",
        "The trail and the group are cleared.",
      )}
    >
      "New trail and group"
    </MenuItem>
    <MenuItem
      disabled={@is_hiking}
      on.click={ask_to_replace(
        sample.plan(),
        "Load the sample?",
        "It replaces the trail and the group.",
      )}
    >
      "Load the sample"
    </MenuItem>
  </Menu>
  if @is_opening { <Opener on.close={@is_opening = false}/> }
}

view Opener(on.close) {
  var problem = ""

  action open(files: List<File>) {
    skip if running

    text = await Files.read_text(files.first() else return)
    plan = read_plan(text else "") else {
      @problem = "That isn’t a plan from this page, so nothing has changed."
      return
    }

    if not state.replace_plan(plan) {
      @problem = "End the hike first."
      return
    }

    toasts.show("The plan is open.", kind: :success)
    await on.close()
  }

  <dialog.Dialog aria-label="Open a plan" on.close={on.close()}>
    <div class="stack">
      <h2>"Open a plan"</h2>
      <p>"It replaces the trail and the group that are here now."</p>
      <DropZone class="empty" on.files={open(value)}>
        <FileButton accept=".json" multiple={false} on.files={open(value)}>
          "Choose a file"
        </FileButton>
        <span>"or drop one here"</span>
      </DropZone>
      <p class="danger" role="alert">{@problem}</p>
      <button on.click={on.close()}>"Cancel"</button>
    </div>
  </dialog.Dialog>
}
