// Says whether the plan is accepted, and what its cycle costs or why it can't run.
import icons { Icon }
import ../rules/arm { Side }
import ../rules/blame { Culprit, culprits, has_zones_to_join }
import ../rules/clashes { Progress }
import ../rules/costs { Costs, costs_of }
import ../rules/zone_number { ZoneNumber }
import ../rules/zones { is_free, shared_zone }
import ../state/document
import ../state/outlines
import ../state/settings
import ../words { seconds, signed_seconds }

pub view Verdict() {
  <section class="verdict panel" class.rejected={document.jam is not none} aria-label="Verdict">
    if document.jam is some(jam) {
      <Rejection jam={jam}/>
    } else if costs_of(document.review, document.plan.delays) is some(costs) {
      <CycleTime costs={costs}/>
      <WithoutWaits/>
    }
    if document.cell.joins_tangled_zones {
      <p class="note">
        <span>"Zones that could jam are joined."</span>
        <button class="link" on.click={settings.join_zones(false)}>"Separate them"</button>
      </p>
    }
  </section>
}

view CycleTime(costs: Costs) {
  <header>
    <h2>"Cycle time"</h2>
    <span class="accepted"><Icon name={icons.shield_check}/>"Safe for any delay"</span>
  </header>
  <div class="figures">
    <output class="total" aria-label="Cycle time">{seconds(costs.total())}</output>
    <dl>
      <div tabindex="0" data-tip="The longer of the two programs, as written">
        <dt>"Programs"</dt><dd>{seconds(costs.programs)}</dd>
      </div>
      <div class="of-waits" tabindex="0" data-tip="What the waits add when nobody is late">
        <dt>"Rehearsal waits"</dt><dd>{signed_seconds(costs.waits)}</dd>
      </div>
      <div
        class="of-delays"
        tabindex="0"
        data-tip="What the delays add, with any waits that they cause"
      >
        <dt>"Delays"</dt><dd>{signed_seconds(costs.delays)}</dd>
      </div>
    </dl>
  </div>
  if costs.delays < 0 {
    <p class="note">"Running late saves time here, since the other arm gets a zone first."</p>
  }
}

view WithoutWaits() {
  match document.unguarded_approach {
    :collision(moment) => <p class="note unguarded crash">
      <span>"With no waits, they'd collide at {words.clock(moment)}."</span>
      <button class="link" on.click={outlines.show_at(moment)}>"Show me"</button>
    </p>
    :miss(gap) => <p class="note unguarded">
      "With no waits, they'd miss by {gap.floor().to_fixed(0)} mm this time."
    </p>
  }
}

live blamed = culprits(document.review)

view Rejection(jam: Progress) {
  live waits = document.review.waits
  live shared = shared_zone(document.review.unchosen, jam.amber, jam.blue)

  <h2 role="alert"><Icon name={icons.octagon_x}/>"Plan rejected"</h2>
  if @shared is some(zone) {
    <p>
      "Both arms start inside zone {zone}, so neither has anywhere to wait. Move their homes, or what's next to them, apart."
    </p>
  } else if not is_free(@waits.zones, 0, 0) {
    for culprit in @blamed {
      <p>
        "{culprit.first.label} can't go first in zone {culprit.zone}, since {culprit.first.other().label} starts inside it. "
        <TakeBack culprit={culprit}/>
      </p>
    }
  } else {
    match (@waits.zone_ahead(:amber, jam), @waits.zone_ahead(:blue, jam)) {
      (some(for_amber), some(for_blue)) => <Deadlock
        jam={jam}
        for_amber={for_amber}
        for_blue={for_blue}
      />
      (some(zone), none) => <BlockedByHome jam={jam} waiting={:amber} zone={zone}/>
      (none, some(zone)) => <BlockedByHome jam={jam} waiting={:blue} zone={zone}/>
      (none, none) => {}
    }
  }
}

view Deadlock(jam: Progress, for_amber: ZoneNumber, for_blue: ZoneNumber) {
  <p>"Each arm could be left waiting for the other, in the poses shown."</p>
  <ul>
    <Stuck side={:amber} jam={jam} holds={for_blue} needs={for_amber}/>
    <Stuck side={:blue} jam={jam} holds={for_amber} needs={for_blue}/>
  </ul>
  if not @blamed.is_empty() {
    <div class="note">
      for culprit in @blamed {
        <div>
          "{culprit.first.label} has to go first in zone {culprit.zone}. "
          <TakeBack culprit={culprit}/>
        </div>
      }
    </div>
  } else if document.cell.goes_first.is_empty() or has_zones_to_join(document.review) {
    <button on.click={settings.join_zones(true)}>
      <Icon name={icons.combine}/>"Join the two zones"
    </button>
  } else {
    <p>"These two zones can't be joined. Try letting one arm go first in both."</p>
  }
}

view TakeBack(culprit: Culprit) {
  <button
    class="link"
    aria-label="Let either go first in zone {culprit.zone}"
    on.click={settings.choose(culprit.zone, none)}
  >
    "Let either"
  </button>
}

view Stuck(side: Side, jam: Progress, holds: ZoneNumber, needs: ZoneNumber) {
  <li class={side.name}>
    <b>{side.label}</b>
    ", {seconds(jam.of(side))} into its program, holds zone {holds} and needs zone {needs}."
  </li>
}

view BlockedByHome(jam: Progress, waiting: Side, zone: ZoneNumber) {
  live parked = waiting.other().label

  <p>
    "{@parked}'s home is inside zone {zone}. If it finishes first, {waiting.label} waits for ever, "
    "{seconds(jam.of(waiting))} into its program, in the pose shown."
  </p>
  <p>"Move {@parked}'s home out of {waiting.label}'s way."</p>
}
