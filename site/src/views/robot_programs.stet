// Both arms' programs as the robots run them, or else why there are none.
import icons { Icon }
import extra/code_view
import widgets/dialog
import ../robot_text { robot_text }
import ../state/document
import ../state/files

pub view RobotPrograms() {
  var is_open = false

  <button on.click={@is_open = true}>"Robot programs"</button>
  if @is_open { <Programs on.close={@is_open = false}/> }
}

view Programs(on.close) {
  <dialog.Dialog class="robot-programs" aria-label="Robot programs" on.close={on.close()}>
    <header>
      <h2>"Robot programs"</h2>
      <button
        class="primary"
        disabled={document.listings.is_empty()}
        on.click={files.download_programs()}
      >
        <Icon name={icons.download}/>"Download programs.txt"
      </button>
      <button autofocus on.click={on.close()}>"Close"</button>
    </header>
    if not document.cell.stops_only_at_keyframes {
      <p class="why-none">
        "There are no programs while “Stop only at keyframes” is off, since a real robot can't wait in the middle of a move."
      </p>
    }
    if document.jam is not none {
      <p class="why-none">
        "There are no programs for a rejected plan, since the robots could get stuck or collide."
      </p>
    }
    <div class="listings">
      for listing in document.listings key listing.side {
        <div class="listing {listing.side.name}">
          <h3>{listing.side.label}</h3>
          <code_view.Lines
            text={robot_text(listing)}
            title="{listing.side.label}'s program"
            wrap={true}
          />
        </div>
      }
    </div>
    <Glossary/>
  </dialog.Dialog>
}

// These are the rules of the robots in rules/robots.stet, which are proved safe. Change both
// together.
view Glossary() {
  <h3>"What the lines mean"</h3>
  <dl>
    <dt>"ARM name elbow x y"</dt>
    <dd>
      "The arm, whether its elbow is left or right, and its home. Positions are in millimeters."
    </dd>
    <dt>"START zones"</dt>
    <dd>
      "Wait until both arms have reached START. The arm then has just the zones that the line names, if any."
    </dd>
    <dt>"MOVE keyframe x y seconds"</dt>
    <dd>"Go to the keyframe, turning each joint smoothly from rest to rest. H is home."</dd>
    <dt>"SEAM keyframe x y seconds"</dt>
    <dd>"Weld a straight line to the keyframe."</dd>
    <dt>"SPOT seconds"</dt>
    <dd>"Make the keyframe's spot weld."</dd>
    <dt>"GIVE zones"</dt>
    <dd>"Give these zones back. That needs no stop."</dd>
    <dt>"TAKE zones"</dt>
    <dd>"Wait until all of these zones are free, and take them together."</dd>
    <dt>"END"</dt>
    <dd>"The program is over."</dd>
  </dl>
}
