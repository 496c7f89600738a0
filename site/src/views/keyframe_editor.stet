// Edits the keyframe that's picked.
import browser
import icons { Icon }
import ../rules/arm { Side }
import ../rules/geometry { Point }
import ../rules/program { Keyframe, longest_spot_weld, longest_travel, shortest_travel }
import ../state/document
import ../state/keyframes
import ../words { seconds }
import ./fields { Slider }

pub view KeyframeEditor(side: Side, index: Int, keyframe: Keyframe) {
  live program = document.cell.program(side)
  live pose = side.pose_at(keyframe.spot.point(), @program.elbow)

  fn move_to(x: Int, y: Int) {
    spot = side.spot_near(Point { x: F64(x), y: F64(y) })
    keyframes.change(side, index, Keyframe { ..keyframe, spot })
  }

  <header class={side.name}>
    <h2>"{side.label}: {words.keyframe_name(@program, index)}"</h2>
    if index != @program.home() {
      <button
        class="ghost icon small"
        aria-label="Remove the keyframe"
        data-tip="Remove the keyframe"
        on.click={keyframes.remove_picked()}
      >
        <Icon name={icons.trash_2}/>
      </button>
    }
  </header>
  <div class="place">
    <Millimeters axis="x" amount={keyframe.spot.x} on.enter={move_to(value, keyframe.spot.y)}/>
    <Millimeters axis="y" amount={keyframe.spot.y} on.enter={move_to(keyframe.spot.x, value)}/>
    "mm"
  </div>
  <p class="joints">
    "Shoulder {words.degrees(@pose.shoulder_degrees(side))}, elbow {words.degrees(@pose.elbow_degrees())}"
  </p>
  <Slider
    label="Travel"
    amount={keyframe.travel}
    shown={seconds(keyframe.travel)}
    least={shortest_travel}
    most={longest_travel}
    on.slide={keyframes.preview(side, index, Keyframe { ..keyframe, travel: value })}
  />
  <Slider
    label="Spot weld"
    amount={keyframe.spot_weld}
    shown={if keyframe.spot_weld == 0 { "None" } else { seconds(keyframe.spot_weld) }}
    least={0}
    most={longest_spot_weld}
    on.slide={keyframes.preview(side, index, Keyframe { ..keyframe, spot_weld: value })}
  />
  <label class="seam">
    <input
      type="checkbox"
      checked={keyframe.is_seam}
      on.change={keyframes.change(side, index, Keyframe { ..keyframe, is_seam: checked })}
    />
    "Weld a seam on the way here"
  </label>
}

view Millimeters(axis: Str, amount: Int, on.enter: Int) {
  var field: HTMLInputElement? = none

  // Text that changes nothing, such as "01200" or none at all, would otherwise stay in the field.
  action show_amount() {
    restart if running

    await next_draw()
    if @field is some(input) { input.value = "{amount}" }
  }

  <label>
    {axis}
    <input
      type="number"
      step="any"
      aria-label="{axis} in mm"
      value={F64(amount)}
      on.mount={
        @field = element
        element.on_beforeinput(typing => keep_minus(typing))
      }
      on.change={on.enter(value.round().to_int_clamped())}
      on.keyup.enter={show_amount()}
      on.blur={show_amount()}
    />
  </label>
}

// A drawing may have a true minus sign, which the browser would drop from a number.
fn keep_minus(typing: InputEvent) {
  text = typing.data else return
  if not text.contains("−") { return }
  typing.prevent_default()
  _ = browser.document.exec_command(:insert_text, text.replace("−", "-"))
}
