// Says whether the plan is accepted, and what its cycle costs or why it can't run.
import icons { Icon }
import ../rules/costs { Costs, costs_of }
import ../rules/rejection { Rejection, Remedy, Stuck }
import ../rules/zone_number { ZoneNumber }
import ../state/document
import ../state/outlines
import ../state/settings
import ../words { seconds, signed_seconds }

pub view Verdict() {
  <section class="verdict panel" class.rejected={document.jam is not none} aria-label="Verdict">
    if document.rejection is some(rejection) {
      <WhyRejected rejection={rejection}/>
    } else if costs_of(document.review, document.plan.delays) is some(costs) {
      <CycleTime costs={costs}/>
      <WithoutWaits/>
    }
    if document.cell.joins_tangled_zones {
      <p class="note">
        <span>"Zones that could jam are joined."</span>
        <button class="link" on.click={settings.join_zones(false)}>"Separate them"</button>
      </p>
    }
  </section>
}

view CycleTime(costs: Costs) {
  <header>
    <h2>"Cycle time"</h2>
    <span class="accepted"><Icon name={icons.shield_check}/>"Safe for any delay"</span>
  </header>
  <div class="figures">
    <output class="total" aria-label="Cycle time">{seconds(costs.total())}</output>
    <dl>
      <div tabindex="0" data-tip="The longer of the two programs, as written">
        <dt>"Programs"</dt><dd>{seconds(costs.programs)}</dd>
      </div>
      <div class="of-waits" tabindex="0" data-tip="What the waits add when nobody is late">
        <dt>"Rehearsal waits"</dt><dd>{signed_seconds(costs.waits)}</dd>
      </div>
      <div
        class="of-delays"
        tabindex="0"
        data-tip="What the delays add, with any waits that they cause"
      >
        <dt>"Delays"</dt><dd>{signed_seconds(costs.delays)}</dd>
      </div>
    </dl>
  </div>
  if costs.delays < 0 {
    <p class="note">"Running late saves time here, since the other arm gets a zone first."</p>
  }
}

view WithoutWaits() {
  match document.unguarded_approach {
    :collision(moment) => <p class="note unguarded crash">
      <span>"With no waits, they'd collide at {words.clock(moment)}."</span>
      <button class="link" on.click={outlines.show_at(moment)}>"Show me"</button>
    </p>
    :miss(gap) => <p class="note unguarded">
      "With no waits, they'd miss by {gap.floor().to_fixed(0)} mm this time."
    </p>
  }
}

view WhyRejected(rejection: Rejection) {
  <h2 role="alert"><Icon name={icons.octagon_x}/>"Plan rejected"</h2>
  match rejection {
    :shared_start(zone) => <p>
      "Both arms start inside zone {zone}, so neither has anywhere to wait. Move their homes, or what's next to them, apart."
    </p>
    :chosen_start(culprit) => <p>
      "{culprit.first.label} can't go first in zone {culprit.zone}, since {culprit.first.other().label} starts inside it. "
      <TakeBack zone={culprit.zone}/>
    </p>
    :home_in_the_way(arm) => <HomeInTheWay waiting={arm}/>
    :deadlock(amber, blue, remedy) => <Deadlock amber={amber} blue={blue} remedy={remedy}/>
  }
}

view HomeInTheWay(waiting: Stuck) {
  live parked = waiting.side.other().label

  <p>
    "{@parked}'s home is inside zone {waiting.needs}. If it finishes first, {waiting.side.label} waits for ever, "
    "{seconds(waiting.pose)} into its program, in the pose shown."
  </p>
  <p>"Move {@parked}'s home out of {waiting.side.label}'s way."</p>
}

view Deadlock(amber: Stuck, blue: Stuck, remedy: Remedy) {
  <p>"Each arm could be left waiting for the other, in the poses shown."</p>
  <ul>
    <StuckArm arm={amber} holds={blue.needs}/>
    <StuckArm arm={blue} holds={amber.needs}/>
  </ul>
  match remedy {
    :take_back(culprits) => <div class="note">
      for culprit in culprits {
        <div>
          "{culprit.first.label} has to go first in zone {culprit.zone}. "
          <TakeBack zone={culprit.zone}/>
        </div>
      }
    </div>
    :join => <button on.click={settings.join_zones(true)}>
      <Icon name={icons.combine}/>"Join the two zones"
    </button>
    :choose => <p>"These two zones can't be joined. Try letting one arm go first in both."</p>
  }
}

view StuckArm(arm: Stuck, holds: ZoneNumber) {
  <li class={arm.side.name}>
    <b>{arm.side.label}</b>
    ", {seconds(arm.pose)} into its program, holds zone {holds} and needs zone {arm.needs}."
  </li>
}

view TakeBack(zone: ZoneNumber) {
  <button
    class="link"
    aria-label="Let either go first in zone {zone}"
    on.click={settings.choose(zone, none)}
  >
    "Let either"
  </button>
}
