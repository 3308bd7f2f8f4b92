// Starting a new plan, and keeping one in a file.
import browser
import icons { Icon }
import widgets/dialog
import widgets/menus { Menu, MenuItem }
import widgets/toasts
import ../rules/plan { Plan }
import ../rules/plan_file { read_plan, write_plan }
import ../rules/sample
import ../rules/trail { Trail }
import ../state

action offer(plan: Plan, question: Text, detail: Text) {
  skip if running

  if await dialog.confirm(question, detail: detail, accept: "Go ahead", is_destructive: true) {
    _ = state.replace_plan(plan)
  }
}

fn new_trail() {
  offer(
    Plan { ..state.plan, title: "", trail: Trail {} },
    "Start a new trail?",
    "This one is cleared, and the group stays.",
  )
}

fn download() {
  name = if state.plan.title.is_blank() { "Hike" } else { state.plan.title.trim() }
  Files.download(File([write_plan(state.plan)], "{name}.json"))
}

pub view PlanMenu() {
  var is_opening = false
  live is_hiking = state.hike is not none

  <Menu class="ghost icon" aria-label="Plan">
    view label() { <Icon name={icons.ellipsis_vertical}/> }
    <MenuItem on.click={download()}>"Save the plan to a file"</MenuItem>
    <MenuItem disabled={@is_hiking} on.click={@is_opening = true}>"Open a plan"</MenuItem>
    <MenuItem disabled={@is_hiking} on.click={new_trail()}>"New trail, same group"</MenuItem>
    <MenuItem
      disabled={@is_hiking}
      on.click={offer(Plan {}, "Start from nothing?", "The trail and the group are cleared.")}
    >
      "New trail and group"
    </MenuItem>
    <MenuItem
      disabled={@is_hiking}
      on.click={offer(sample.plan(), "Load the sample?", "It replaces the trail and the group.")}
    >
      "Load the sample"
    </MenuItem>
  </Menu>
  if @is_opening { <Opener on.close={@is_opening = false}/> }
}

view Opener(on.close) {
  var problem = ""
  var tries = 0

  fn open(file: File) {
    text = await Files.read_text(file)

    // A new key replaces the field, so that the same file can be chosen again.
    @tries += 1
    plan = read_plan(text else "") else {
      @problem = "That isn’t a plan from this page, so nothing has changed."
      return
    }

    if not state.replace_plan(plan) {
      @problem = "End the hike first."
      return
    }

    toasts.show("The plan is open.", kind: :success)
    await on.close()
  }

  <dialog.Dialog aria-label="Open a plan" on.close={on.close()}>
    <div class="stack">
      <h2>"Open a plan"</h2>
      <p>"It replaces the trail and the group that are here now."</p>
      <input
        type="file"
        accept=".json"
        aria-label="Plan file"
        key={@tries}
        on.change={for file in event.files { await open(file) }}
      />
      <p class="danger" role="alert">{@problem}</p>
      <button on.click={on.close()}>"Cancel"</button>
    </div>
  </dialog.Dialog>
}
