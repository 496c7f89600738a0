// Edits the delay that's picked, and shows what it costs.
import icons { Icon }
import ../rules/costs { cost_by_length, longest_free }
import ../rules/delay { Delay, longest_delay }
import ../state/delays
import ../state/document
import ../words { seconds, signed_seconds }
import ./fields { Slider }

pub view DelayEditor(delay: Delay) {
  live route = document.review.waits.route(delay.side)
  live bar = document.track_of(delay.side).first_where(span => span.activity == :delayed(delay.id))

  <header class={delay.side.name}>
    <h2>"{delay.side.label}'s delay"</h2>
    <button
      class="ghost icon small"
      aria-label="Remove the delay"
      data-tip="Remove the delay"
      on.click={delays.remove(delay.id)}
    >
      <Icon name={icons.trash_2}/>
    </button>
  </header>
  <Slider
    label="Comes at"
    amount={delay.at}
    shown={seconds(@bar?.start else 0)}
    least={0}
    most={@route.last_pose() - 1}
    on.slide={delays.preview(Delay { ..delay, at: value })}
  />
  <Slider
    label="Lasts"
    amount={delay.length}
    shown={seconds(delay.length)}
    least={1}
    most={longest_delay}
    on.slide={delays.preview(Delay { ..delay, length: value })}
  />
  if cost_by_length(document.review, document.plan.delays, delay) is some(costs) {
    <CostCurve costs={costs} length={delay.length}/>
  }
}

view CostCurve(costs: [Int], length: Int) {
  live (low, high) = (costs.min() else 0, max(costs.max() else 0, longest_delay))
  live points = List.filled_by(costs.size, at => "{at} {-costs[at]}").join(" L ")

  <p class="cost">"It changes the cycle by "<b>{signed_seconds(costs[length])}</b>"."</p>
  <svg
    viewBox="0 {-@high} {longest_delay} {@high - @low}"
    preserveAspectRatio="none"
    role="img"
    aria-label="Its cost at each length"
  >
    <path class="area" d="M {@points} V 0 Z"/>
    <path class="curve" d="M {@points}"/>
    <path class="marker" d="M {length} {-costs[length]} h 0"/>
  </svg>
  <p class="free">
    match longest_free(costs) {
      0 => "Its cost at each length. None of it is free."
      ticks => "Its cost at each length. Up to {seconds(ticks)} is free."
    }
  </p>
}
