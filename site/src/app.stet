import widgets/dialog
import widgets/toasts
import widgets/tooltips
import ./state/commands
import ./state/double_presses
import ./state/saved
import ./state/scrolling
import ./state/unreadable
import ./views/editor { Editor }
import ./views/floor { Floor }
import ./views/help { Help }
import ./views/pose_map { PoseMap }
import ./views/program_list { ProgramList }
import ./views/robot_programs { RobotPrograms }
import ./views/timeline { Timeline }
import ./views/toolbar { Toolbar }
import ./views/unreadable_offer { UnreadableOffer }
import ./views/verdict { Verdict }
import ./views/zone_table { ZoneTable }

// Only a download or a discard erases a plan that can't be read. The one other thing that writes to
// the browser is the plan's slot, which sets such a text aside first.
claim never uses Storage.set except [unreadable.download, unreadable.discard, saved.store]

view Page() {
  <div class="app dark" on.mount={watch_presses()} on.keydown={commands.press(event)}>
    <header class="masthead">
      <h1>"Robots Sharing One Car"</h1>
      <p>"Waits that still work when either arm runs late."</p>
      <RobotPrograms/>
      <Toolbar/>
    </header>
    <UnreadableOffer/>
    <main class="workbench">
      <div class="sidebar"><ProgramList/><Editor/></div>
      <Floor/>
      <div class="results"><Verdict/><PoseMap/></div>
      <Timeline/>
      <ZoneTable/>
    </main>
    if commands.shows_help { <Help/> }
    <dialog.ConfirmDialog/>
    <toasts.ToastList/>
    <tooltips.Tooltips/>
  </div>
}

// The floor, its circles and the sliders ask these whether a press is meant for them.
fn watch_presses() {
  double_presses.watch()
  scrolling.watch()
}
