// Edits the keyframe that's picked.
import icons { Icon }
import ../rules/arm { Side }
import ../rules/geometry { Point }
import ../rules/program { Keyframe, longest_spot_weld, longest_travel, shortest_travel }
import ../state/document
import ../state/keyframes
import ../words { seconds }
import ./fields { Slider }

pub view KeyframeEditor(side: Side, index: Int, keyframe: Keyframe) {
  live program = document.cell.program(side)
  live pose = side.pose_at(keyframe.spot.point(), @program.elbow)

  fn move_to(x: Int, y: Int) {
    spot = side.spot_near(Point { x: F64(x), y: F64(y) })
    keyframes.change(side, index, Keyframe { ..keyframe, spot })
  }

  <header class={side.name}>
    <h2>"{side.label}: {words.keyframe_name(@program, index)}"</h2>
    if index != @program.home() {
      <button
        class="ghost icon small"
        aria-label="Remove the keyframe"
        data-tip="Remove the keyframe"
        on.click={keyframes.remove_picked()}
      >
        <Icon name={icons.trash_2}/>
      </button>
    }
  </header>
  <div class="place">
    <label>
      "x"
      <input
        type="number"
        aria-label="x in mm"
        value={Int(keyframe.spot.x)}
        on.change={move_to(value, keyframe.spot.y)}
      />
    </label>
    <label>
      "y"
      <input
        type="number"
        aria-label="y in mm"
        value={Int(keyframe.spot.y)}
        on.change={move_to(keyframe.spot.x, value)}
      />
    </label>
    "mm"
  </div>
  <p class="joints">
    "Shoulder {words.degrees(@pose.shoulder_degrees(side))}, elbow {words.degrees(@pose.elbow_degrees())}"
  </p>
  <Slider
    label="Travel"
    amount={keyframe.travel}
    shown={seconds(keyframe.travel)}
    least={shortest_travel}
    most={longest_travel}
    on.slide={keyframes.preview(side, index, Keyframe { ..keyframe, travel: value })}
  />
  <Slider
    label="Spot weld"
    amount={keyframe.spot_weld}
    shown={if keyframe.spot_weld == 0 { "None" } else { seconds(keyframe.spot_weld) }}
    least={0}
    most={longest_spot_weld}
    on.slide={keyframes.preview(side, index, Keyframe { ..keyframe, spot_weld: value })}
  />
  <label class="seam">
    <input
      type="checkbox"
      checked={keyframe.is_seam}
      on.change={keyframes.change(side, index, Keyframe { ..keyframe, is_seam: checked })}
    />
    "Weld a seam on the way here"
  </label>
}
