import icons { Icon }
import site
import widgets/dialog
import widgets/tabs
import widgets/toasts
import ./double_taps
import ./rules/hike { Hike }
import ./state
import ./views/fix_ticks { FixTicks }
import ./views/guide { Guide }
import ./views/hike_bar
import ./views/legs { Legs }
import ./views/people { People }
import ./views/plan_menu { PlanMenu }
import ./views/shortcuts { Shortcuts }
import ./voice { BrowserSpeaker, Speaker }

with Speaker = BrowserSpeaker {}

// Undoing a tick loses its time, so none is undone without a yes.
claim before state.undo_tick { dialog.confirm returned true }
claim never uses Hike.undo except [state.undo_tick]

// There's seldom a signal on the trail, so the page has to open without one.
const config = site.Config {
  offline: site.Offline { files: ["icon.png"] },
  install: site.Install {
    name: "Turnaround Guide",
    short_name: "Turnaround",
    icon: "icon.png",
    theme_color: "#1c5f46",
  },
}

table Screen | label: Str {
  guide      | "Guide"
  trail      | "Trail"
  group      | "Group"
}

var screen = Screen.guide

view Page() {
  <div class="page" on.pointerup={double_taps.note_press(event)}>
    <header class="masthead">
      <Icon name={icons.mountain_snow}/>
      <hgroup><h1>"Turnaround Guide"</h1><p>{state.plan.title}</p></hgroup>
      <tabs.Tabs
        id="screens"
        aria-label="Screens"
        items={Screen.all}
        selected={@screen}
        on.select={@screen = value}
      >
        view label(tab) { {tab.label} }
      </tabs.Tabs>
      <PlanMenu/>
    </header>
    <main class="pile">
      if state.is_unreadable {
        <p class="alert danger" role="alert">
          "Your saved plan couldn’t be read, so this is the sample."
        </p>
      }
      <tabs.Panel id="screens">
        match @screen {
          :guide => if state.situation is some(situation) and state.forecast is some(forecast) {
            <Guide situation={situation} forecast={forecast}/>
          } else {
            <NotReady/>
          }
          :trail => <div class="sides"><Legs/><Shortcuts/></div>
          :group => <People/>
        }
      </tabs.Panel>
    </main>
    <footer class="caution">
      "These are estimates, and the page can’t see the sky. If you hear thunder, head down."
    </footer>
    <FixTicks/>
    <dialog.ConfirmDialog/>
    <toasts.ToastList/>
  </div>
}

view NotReady() {
  <section class="panel not-ready">
    <Icon name={icons.signpost}/>
    <h2>"There’s nothing to time yet"</h2>
    <p>"The guide needs at least one leg of trail, and one person to take it."</p>
    <div class="row">
      if state.plan.trail.legs.is_empty() {
        <button class="primary" on.click={@screen = :trail}>"Enter the trail"</button>
      }
      if state.plan.members.is_empty() {
        <button class="primary" on.click={@screen = :group}>"Enter the group"</button>
      }
      if state.hike is not none { <button on.click={hike_bar.end_hike()}>"End hike"</button> }
    </div>
  </section>
}
