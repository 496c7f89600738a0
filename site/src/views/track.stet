// One arm's row of the timeline.
import ../rules/arm { Side }
import ../rules/spans { Span, bands }
import ../state/document
import ../state/drag
import ../state/keyframes
import ../state/scale { percent }
import ../state/selection
import ../words

pub view Track(side: Side) {
  <div
    class="track {side.name}"
    class.jammed={document.jam is not none}
    id="track-{side.name}"
    role="group"
    aria-label="{side.label}'s track"
  >
    <div class="bars">
      for span in document.track_of(side) key identity(span) {
        if span.activity is :delayed(id) {
          <DelayBar id={id} span={span}/>
        } else {
          <Bar span={span}/>
        }
      }
      if document.jam is some(jam) {
        left = percent(document.film.arrival(side, jam.of(side)))
        <div class="pole" style.left="{left}%"></div>
        <div class="stuck-at" class.late={left > 50.0} style.left="{left}%">"Stuck here"</div>
      }
      <Diamonds side={side}/>
    </div>
    <Bands side={side}/>
  </div>
}

// A delay is known by its id, so that it keeps the focus as it moves.
fn identity(span: Span) -> Text {
  if span.activity is :delayed(id) { "delay {id}" } else { "{span.start}" }
}

view Bar(span: Span) {
  <div
    class="bar"
    class.moving={span.activity is :moving}
    class.welding={span.activity is :welding}
    class.waiting={span.activity is :waiting(_)}
    style.left="{percent(span.start)}%"
    style.width="{percent(span.length)}%"
    data-tip={words.span(span)}
  >
    if span.activity is :waiting(_) { <Caption word="Wait" ticks={span.length}/> }
  </div>
}

view DelayBar(id: Int, span: Span) {
  delay = document.plan.delay(id) else return

  <button
    class="plain bar delayed"
    style.left="{percent(span.start)}%"
    style.width="{percent(span.length)}%"
    aria-label="{delay.side.label}'s delay at {words.seconds(span.start)}"
    aria-pressed={selection.delay?.id == id}
    data-tip={words.span(span)}
    on.click={selection.pick_delay(id)}
    on.pointerdown={drag.begin(
      :delay(delay, scale.moment_at(event.client_x) - F64(span.start)),
      event,
    )}
  >
    <Caption word="Delay" ticks={span.length}/>
    <i class="grip" on.pointerdown={drag.begin(:end_of_delay(delay), event)}></i>
  </button>
}

// A narrow bar drops the word, and a very narrow one the time as well.
view Caption(word: Str, ticks: Int) {
  <span class="caption"><span class="word">"{word} "</span>{words.seconds(ticks)}</span>
}

view Diamonds(side: Side) {
  live program = document.cell.program(side)

  for index in 0..@program.keyframes.size {
    <div
      class="diamond"
      class.picked={selection.is_keyframe(side, index)}
      style.left="{percent(keyframes.arrival(side, index))}%"
      data-tip="{words.keyframe_name(@program, index)}: drag to change its time"
      on.pointerdown={drag.begin(:time(side, index), event)}
    ></div>
  }
}

// Each row is tall enough for a name, in pixels, until there are too many and they share the room.
const row_height = 15
const most_named_rows = 4

// The two arms' bands face each other, so it's easy to see that no number is on both at once.
view Bands(side: Side) {
  live all = bands(document.film, document.review.waits, side)
  live rows = max((@all.map(band => band.row).max() else 0) + 1, 2)

  <div class="bands" style.height="{min(@rows, most_named_rows) * row_height}px">
    for band in @all {
      name = band.zone.name()
      <div
        class="band"
        style.left="{percent(band.start)}%"
        style.width="{percent(band.length)}%"
        style.top="{(if side == :amber { band.row } else { @rows - 1 - band.row }) * 100 / @rows}%"
        style.height="{90.0 / F64(@rows)}%"
        data-tip="{side.label} is in zone {band.zone} {words.from_to(band.start, band.length)}"
      >
        if @rows <= most_named_rows { <span class="band-name letters-{name.size}">{name}</span> }
      </div>
    }
  </div>
}
