import widgets/dialog
import widgets/toasts
import widgets/tooltips
import ./state/commands
import ./views/editor { Editor }
import ./views/floor { Floor }
import ./views/help { Help }
import ./views/pose_map { PoseMap }
import ./views/program_list { ProgramList }
import ./views/timeline { Timeline }
import ./views/toolbar { Toolbar }
import ./views/verdict { Verdict }
import ./views/zone_table { ZoneTable }

view Page() {
  <div class="app dark" on.keydown={commands.press(event)}>
    <header class="masthead">
      <h1>"Robots Sharing One Car"</h1>
      <p>"Waits that still work when either arm runs late."</p>
      <Toolbar/>
    </header>
    <main class="workbench">
      <div class="sidebar"><ProgramList/><Editor/></div>
      <Floor/>
      <div class="results"><Verdict/><PoseMap/></div>
      <Timeline/>
      <ZoneTable/>
    </main>
    if commands.shows_help { <Help/> }
    <dialog.ConfirmDialog/>
    <toasts.ToastList/>
    <tooltips.Tooltips/>
  </div>
}
