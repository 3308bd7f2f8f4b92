import icons { Icon }
import widgets/dialog
import widgets/tabs
import ./state
import ./views/guide { Guide }
import ./views/legs { Legs }
import ./views/people { People }
import ./views/shortcuts { Shortcuts }

table Screen | label: Str {
  guide      | "Guide"
  trail      | "Trail"
  group      | "Group"
}

var screen = Screen.guide

view Page() {
  <div class="page">
    <header class="masthead">
      <Icon name={icons.mountain_snow}/>
      <hgroup><h1>"Turnaround Guide"</h1><p>{state.plan.title}</p></hgroup>
      <tabs.Tabs
        id="screens"
        aria-label="Screens"
        items={Screen.all}
        selected={@screen}
        on.select={@screen = value}
      >
        view label(tab) { {tab.label} }
      </tabs.Tabs>
    </header>
    <main>
      <tabs.Panel id="screens">
        match @screen {
          :guide => if state.situation is some(situation) {
            <Guide situation={situation}/>
          } else {
            <NotReady/>
          }
          :trail => <div class="sides"><Legs/><Shortcuts/></div>
          :group => <People/>
        }
      </tabs.Panel>
    </main>
    <dialog.ConfirmDialog/>
  </div>
}

view NotReady() {
  <section class="panel not-ready">
    <Icon name={icons.signpost}/>
    <h2>"There’s nothing to time yet"</h2>
    <p>"The guide needs at least one leg of trail, and one person to take it."</p>
    <div class="row">
      if state.plan.trail.legs.is_empty() {
        <button class="primary" on.click={@screen = :trail}>"Enter the trail"</button>
      }
      if state.plan.members.is_empty() {
        <button class="primary" on.click={@screen = :group}>"Enter the group"</button>
      }
    </div>
  </section>
}
