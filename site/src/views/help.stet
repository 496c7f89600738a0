// Explains what the page does, and lists its shortcuts.
import widgets/dialog
import widgets/shortcuts
import ../state/commands

pub view Help() {
  <dialog.Dialog class="help" aria-label="How it works" on.close={commands.show_help(false)}>
    <h2>"How it works"</h2>
    <div class="columns">
      <ol>
        <li>
          <b>"Every pose meets every pose."</b>
          " Each arm is sampled ten times a second, and each sample is compared with all of the other arm's, since a delay could bring any two together. The red on the map is the pairs that are too close."
        </li>
        <li>
          <b>"Each red patch becomes a zone."</b>
          " An arm waits at a zone's purple tag while the other is inside, and takes all of a tag's zones together or none. Unless you choose who goes first, it's whichever gets there first, and Amber wins a tie."
        </li>
        <li>
          <b>"Welds are never broken."</b>
          " A wait or a delay that would fall in a weld is moved to its start."
        </li>
        <li>
          <b>"Real robots stop only at keyframes."</b>
          " With that switch on, each zone grows out to keyframes, and a delay is served at the last one where its arm can stand."
        </li>
        <li>
          <b>"Dead ends are rejected."</b>
          " If any delay could leave the arms stuck, the plan doesn't run, and you're shown the poses."
        </li>
      </ol>
      <shortcuts.Sheet commands={commands.all}/>
    </div>
    <footer><button autofocus on.click={commands.show_help(false)}>"Close"</button></footer>
  </dialog.Dialog>
}
