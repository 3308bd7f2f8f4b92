import icons { Icon }
import widgets/dialog
import ./state
import ./views/guide { Guide }

view Page() {
  <div class="page">
    <header class="masthead">
      <Icon name={icons.mountain_snow}/>
      <hgroup><h1>"Turnaround Guide"</h1><p>{state.plan.title}</p></hgroup>
    </header>
    <main><Guide/></main>
    <dialog.ConfirmDialog/>
  </div>
}
