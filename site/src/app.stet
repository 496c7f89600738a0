import widgets/tooltips
import ./views/floor { Floor }
import ./views/timeline { Timeline }

view Page() {
  <div class="app dark">
    <header class="masthead">
      <h1>"Robots Sharing One Car"</h1>
      <p>"Waits that still work when either arm runs late."</p>
    </header>
    <main class="workbench">
      <Floor/>
      <Timeline/>
    </main>
    <tooltips.Tooltips/>
  </div>
}
