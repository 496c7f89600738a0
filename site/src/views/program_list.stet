// One arm's keyframes in order, with a tab for each arm.
import icons { Icon }
import extra/sortable { Sortable }
import widgets/tabs
import ../rules/arm { Side }
import ../state/document
import ../state/keyframes
import ../state/selection
import ../words

live program = document.cell.program(selection.side)

pub view ProgramList() {
  <section class="program panel {selection.side.name}" aria-label="Programs">
    <tabs.Tabs
      id="arms"
      aria-label="Arm"
      items={Side.all}
      selected={selection.side}
      on.select={selection.pick_arm(value)}
    >
      view label(side) { <b class="arm-name {side.name}">{side.label}</b> }
    </tabs.Tabs>
    <tabs.Panel id="arms" class="rows">
      <Sortable
        key={selection.side}
        items={List.filled_by(@program.home(), index => index)}
        id={index => index}
        name={index => "keyframe {index + 1}"}
        label="{selection.side.label}'s keyframes"
        by_handle_only={true}
        on.move={keyframes.reorder(value.from.index, value.to.index)}
      >
        view row(index) { <Row index={index}/> }
      </Sortable>
      <div class="home"><Row index={@program.home()}/></div>
    </tabs.Panel>
    <footer>
      <button class="small" on.click={keyframes.add_nearby()}>
        <Icon name={icons.plus}/>"Add keyframe"
      </button>
      <button class="ghost small" on.click={keyframes.flip_elbow()}>
        <Icon name={icons.flip_horizontal_2}/>"Flip elbow"
      </button>
    </footer>
  </section>
}

view Row(index: Int) {
  keyframe = @program.keyframes.get(index) else return

  <button
    class="plain keyframe"
    aria-label={words.keyframe_name(@program, index)}
    aria-pressed={selection.keyframe == index}
    on.click={keyframes.pick(selection.side, index)}
  >
    <b>{words.keyframe_mark(@program, index)}</b>
    " "
    <span class.welds={keyframe.is_seam or keyframe.spot_weld > 0}>
      {words.job(@program, index)}
    </span>
    " "
    <small>{words.seconds(keyframe.duration())}</small>
  </button>
}
