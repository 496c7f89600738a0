// Robots that are given only the words in the table of zones, and follow them to the letter.
import ./rules/arm { Side }
import ./rules/waits { Waits }
import ./words { reserved }

// The rules that the sentences beside the table give. A robot doesn't keep one that it isn't told.
pub data Rules {
  starts_with_its_zones: Bool = true,
  gives_back_first: Bool = true,
  takes_all_or_none: Bool = true,
}

pub fn read_rules(sentences: Str) -> Rules {
  Rules {
    starts_with_its_zones: sentences.contains(
      "already has the zones that are its from “The start”"
    ),
    gives_back_first: sentences.contains("before it asks for any more"),
    takes_all_or_none: sentences.contains("all together or not at all"),
  }
}

// One cell of the table. `group` is its own zone, and those that it says to take with it.
data Order { asks_at: Int?, gives_back_at: Int?, group: List<Int> }

fn read_order(zone: Int, cell: Str, rules: Rules) -> Order {
  (times, others) = cell.cut_text(", with ")
  (from, some(to)) = times.cut_text(" to ") else panic("a cell has two times")
  together = if rules.takes_all_or_none { others else "" } else { "" }
  names = together.replace(",", "").replace(" and", "").split(' ').list()
  at_the_start: Int? = if rules.starts_with_its_zones { none } else { 0 }
  Order {
    asks_at: if from == "The start" { at_the_start } else { read_ticks(from) },
    gives_back_at: if to == "the end" { none } else { read_ticks(to) },
    group: [zone] + names.filter_map(name => (try (try name.strip_prefix("Z")).to_int()) - 1),
  }
}

fn read_ticks(time: Str) -> Int {
  time.replace(".", "").replace(" s", "").to_int() else panic("a time is in tenths of a second")
}

data Robot { pose: Int = 0, is_moving: Bool = false }

// There's a robot for each side, and an owner for each zone.
data Floor { robots: [Robot; 2], owners: List<Side?> }

pub type Outcome = safe | shared_a_zone | stopped_in_a_weld | stuck

// The table's cells for Amber and for Blue, for each zone.
pub fn cells_of(waits: Waits) -> List<(Text, Text)> {
  waits.numbers().map(it => (reserved(waits, :amber, it), reserved(waits, :blue, it)))
}

// Tries every order in which things could happen. `cells` has Amber's and Blue's for each zone.
pub fn follow(waits: Waits, cells: [(Text, Text)], rules: Rules = Rules {}) -> Outcome {
  orders = Side.all.map(
    side => List.filled_by(
      cells.size,
      zone => read_order(zone, if side == :amber { cells[zone].0 } else { cells[zone].1 }, rules),
    )
  )
  owners = List.filled_by(
    cells.size,
    zone => Side.all.first_where(side => orders[Int(side)][zone].asks_at is none),
  )
  var pending: List<Floor> = [Floor { robots: [Robot {}, Robot {}], owners }]
  var seen = Set<Floor>()
  while pending.pop() is some(floor) {
    if seen.has(floor) { continue }
    seen.add(floor)
    if shares_a_zone(waits, floor) { return :shared_a_zone }

    var can_go_on = false
    for side in Side.all {
      (robot, route) = (floor.robots[Int(side)], waits.route(side))
      next = moves(floor, side, orders[Int(side)], route.welds.size, rules)
      if next.is_empty() and route.is_mid_weld(robot.pose) { return :stopped_in_a_weld }
      can_go_on = can_go_on or not next.is_empty()
      pending.extend(next)
    }

    if not can_go_on and not waits.is_finished(floor.robots[0].pose, floor.robots[1].pose) {
      return :stuck
    }
  }

  :safe
}

// A robot arrives, or takes a group of zones, or sets out once it has all that it asks for here.
fn moves(floor: Floor, side: Side, orders: [Order], end: Int, rules: Rules) -> List<Floor> {
  robot = floor.robots[Int(side)]
  if robot.is_moving { return [arrived(floor, side, orders, end, rules)] }
  if robot.pose == end { return [] }

  wanted =
    orders.filter(order => order.asks_at == robot.pose and floor.owners[order.group[0]] != side)
  if wanted.is_empty() {
    var next = copy floor
    next.robots[Int(side)].is_moving = true
    if not rules.gives_back_first { give_back(edit next, orders, robot.pose) }
    return [next]
  }

  wanted.filter(order => order.group.all(zone => floor.owners[zone] is none)).map(order => {
    var next = copy floor
    for zone in order.group { next.owners[zone] = side }
    next
  })
}

fn arrived(take floor: Floor, side: Side, orders: [Order], end: Int, rules: Rules) -> Floor {
  var next = floor
  pose = next.robots[Int(side)].pose + 1
  next.robots[Int(side)] = Robot { pose }
  if rules.gives_back_first or pose == end { give_back(edit next, orders, pose) }
  next
}

fn give_back(edit floor: Floor, orders: [Order], pose: Int) {
  for zone, order in orders {
    if order.gives_back_at == pose { floor.owners[zone] = none }
  }
}

// A robot that's moving is at both ends of its step.
fn shares_a_zone(waits: Waits, floor: Floor) -> Bool {
  waits.zones.any(zone => Side.all.all(side => {
    (robot, stretch) = (floor.robots[Int(side)], zone.stretch(side))
    stretch.has(robot.pose) or (robot.is_moving and stretch.has(robot.pose + 1))
  }))
}
