// The waits as a sheet, for whoever has to type them into the robots.
import fields
import extra/data_table
import ../rules/arm { Side }
import ../rules/costs { handover, time_waited }
import ../rules/zone_number { ZoneNumber }
import ../state/document
import ../state/settings
import ../words { reserved, seconds }

// Times are in ticks, so that the columns sort by them. The last three are none in a rejected plan.
data Row {
  zone: ZoneNumber,
  amber: Size,
  blue: Size,
  choice: Text,
  first: Text? = none,
  waited: Int? = none,
  spare: Int? = none,
}

Row is fields.Fields

fn row_for(number: ZoneNumber) -> Row {
  zone = document.review.waits.zone(number)
  choice = document.cell.goes_first.get(number)?.label else "Either"
  row = Row { zone: number, amber: zone.amber.first, blue: zone.blue.first, choice }
  if document.jam is not none { return row }
  turn = handover(document.film, zone)
  waited =
    time_waited(document.track_of(:amber), number) + time_waited(document.track_of(:blue), number)
  Row { ..row, first: turn.first.label, waited, spare: turn.spare }
}

fn cell_text(row: Row, field: Str) -> Text {
  if not document.review.waits.has_zone(row.zone) { return "" }
  match field {
    "zone" => row.zone.name()
    "amber" => reservation_text(:amber, row.zone)
    "blue" => reservation_text(:blue, row.zone)
    "first" => row.first else "–"
    "waited" => row.waited.map(seconds) else "–"
    else => row.spare.map(seconds) else "–"
  }
}

fn reservation_text(side: Side, zone: ZoneNumber) -> Text {
  review = document.review
  taught = if review.stops_only_at_keyframes { some(review.motion(side).program) } else { none }
  reserved(review.waits, side, zone, taught: taught)
}

pub view ZoneTable() {
  live rows = document.review.waits.numbers().map(row_for)

  // The reservations can be any length, so they wrap, and share all the room that the rest leave.
  live columns = [
    data_table.column("zone", "Zone", width: 72),
    data_table.column("amber", "Amber reserves it", cell_class: "wrap"),
    data_table.column("blue", "Blue reserves it", cell_class: "wrap"),
    data_table.column("choice", "Goes first", width: 120),
    data_table.column("first", "First in", width: 84),
    data_table.column("waited", "Waited", width: 88, numeric: true),
    data_table.column("spare", "Time to spare", width: 100, numeric: true),
  ]
  live table = data_table.table(@rows, row => "{row.zone}", @columns, is_paged: false)

  <section class="zones panel">
    <h2>"Zones and waits"</h2>
    <Instructions/>
    <data_table.Table
      table={@table}
      label="Zones and waits"
      empty="The arms never come near each other, so they need no waits."
    >
      view cell(row, field) {
        if field == "choice" { <GoesFirst number={row.zone}/> } else { {cell_text(row, field)} }
      }
    </data_table.Table>
  </section>
}

view GoesFirst(number: ZoneNumber) {
  <select
    aria-label="Goes first in {number.name()}"
    value={document.cell.goes_first.get(number)?.name else "either"}
    on.change={settings.choose(number, Side.from_name(value))}
  >
    <option value="either">"Either"</option>
    for side in Side.all { <option value={side.name}>{side.label}</option> }
  </select>
}

// These are the rules of the robots in rules/sheet.stet, which are proved safe. Change both
// together.
view Instructions() {
  <aside>
    if document.jam is not none {
      <p class="unsafe">"This plan is rejected, so don't give these waits to the robots."</p>
    }
    <p>
      "Each arm asks for a zone at the first time, counted in its own program, and waits there if the other has it. "
      "It gives the zone back at the second, before it asks for any more."
    </p>
    <p>
      <b>"Zones that an arm asks for at the same time are taken all together or not at all."</b>
      " If it kept one while it waited for another, each arm could wait for the other."
    </p>
    <p>
      "A cycle starts once both arms are home, and each already has the zones that are its from “The start”, and no others."
    </p>
    <p>
      "An arm that's chosen to go first has its zone from “The start”, so the other waits for it however late it is."
    </p>
    if document.cell.stops_only_at_keyframes {
      <p>
        "An arm is “at 2” on arriving at keyframe 2, and “after 2” when its spot weld there ends. H is home."
      </p>
    }
    <p>"The last three columns are for this cycle, with its delays."</p>
  </aside>
}
