// The panel for whatever is picked.
import ../state/selection
import ./delay_editor { DelayEditor }

pub view Editor() {
  <section class="editor panel" aria-label="Editor" tabindex="-1">
    if selection.delay is some(delay) {
      <DelayEditor key={delay.id} delay={delay}/>
    } else {
      <p class="muted">"Click a delay to see what it costs."</p>
    }
  </section>
}
