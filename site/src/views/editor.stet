// The panel for whatever is picked.
import ../state/document
import ../state/keyframes
import ../state/selection
import ./delay_editor { DelayEditor }
import ./keyframe_editor { KeyframeEditor }

pub view Editor() {
  <section class="editor panel" aria-label="Editor" tabindex="-1">
    if selection.delay is some(delay) {
      <DelayEditor key={delay.id} delay={delay}/>
    } else if selection.keyframe is some(index) {
      keyframe = document.cell.program(selection.side).keyframes[index]
      <KeyframeEditor
        key={(selection.side, index, keyframes.order_changes)}
        side={selection.side}
        index={index}
        keyframe={keyframe}
      />
    } else {
      <header><h2>"Things to try"</h2></header>
      <ul>
        <li>
          "Drag a "<b class="delay">"delay"</b>" along its track, or click it to see what it costs."
        </li>
        <li>
          "Drag a numbered keyframe on the car, and watch the "<b class="zone">"zones"</b>" follow."
        </li>
        <li>
          "Double-click the car to give "
          <b class="arm {selection.side.name}">{selection.side.label}</b>
          " another keyframe."
        </li>
      </ul>
    }
  </section>
}
