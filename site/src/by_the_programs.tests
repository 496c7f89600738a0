// Robots that are given only programs.txt. They're measured where its lines put them, with no
// knowledge of the plan's zones or samples.
import ./plans { accepted_with_switch_file, busy_plans, close_waits_file, file_for, mixed_plan }
import ./rules/arm { Elbow, Shape, Side, Spot }
import ./rules/as_written { shape_as_written }
import ./rules/helpers { Sketch }
import ./rules/plan { Cell, Clearance }
import ./rules/program { Keyframe, Program }
import ./rules/turns { Choices }
import ./rules/zone_number { ZoneNumber }

// `has` is the zones that the robot has until it's done with the line, and `shapes` is where it can
// be meanwhile.
data Line { word: Text, rest: List<Text>, has: List<Text>, shapes: List<Shape> }

fn number(word: Str) -> Int {
  word.replace(".", "").to_int() else panic("that isn't a number")
}

fn read_program(lines: [List<Text>]) -> Program {
  var keyframes = List<Keyframe>()
  for words in lines {
    if words[0] == "SPOT" { keyframes[keyframes.size - 1].spot_weld = number(words[1]) }
    if words[0] != "MOVE" and words[0] != "SEAM" { continue }
    spot = Spot { x: number(words[2]), y: number(words[3]) }
    keyframes.push(Keyframe { spot, travel: number(words[4]), is_seam: words[0] == "SEAM" })
  }

  expect keyframes.last()?.spot == Spot { x: number(lines[0][3]), y: number(lines[0][4]) }
  Program { elbow: Elbow.from_name(lines[0][2]) else panic("that isn't an elbow"), keyframes }
}

fn words_of(file: Str, side: Side) -> List<List<Text>> {
  text = file.split_text("END\n").list()[Int(side)] + "END"
  text.lines().map(line => line.split(' ').list().map(word => Text(word)))
}

// The lines after START, which both robots leave together in every cycle.
fn read_lines(file: Str, side: Side) -> List<Line> {
  all = words_of(file, side)
  expect all[0][..2] == ["ARM", side.label] and all[1][0] == "START"
  program = read_program(all)
  var lines = List<Line>(), has: List<Text> = all[1][1..], time = 0
  for words in all[2..] {
    (word, rest) = (words[0], words[1..])
    ticks = if ["MOVE", "SEAM", "SPOT"].has(word) { number(words[words.size - 1]) } else { 0 }
    shapes = List.filled_by(
      2 * ticks + 1,
      half => shape_as_written(side, program, F64(time) + F64(half) / 2.0),
    )
    lines.push(Line { word, rest, has, shapes })
    time += ticks
    if word == "TAKE" { has += rest }
    if word == "GIVE" {
      expect rest.all(zone => has.has(zone))
      has.retain(zone => not rest.has(zone))
    }
  }

  lines
}

fn is_in_a_weld(lines: [Line], at: Int) -> Bool {
  [
    lines[..at].last_where(it => it.shapes.size > 1),
    lines[at..].first_where(it => it.shapes.size > 1),
  ].all(line => line is some(it) and it.word != "MOVE")
}

// The other robot has the zone, and the one that should go first hasn't yet been through it.
fn is_out_of_turn(programs: [List<Line>], at: [Int; 2], zone: Str, first: Side) -> Bool {
  (own, other) = (Int(first), Int(first.other()))
  programs[other][at[other]].has.has(zone)
    and not programs[own][..at[own]].any(line => line.word == "GIVE" and line.rest.has(zone))
}

type Outcome = safe | shared_a_zone | out_of_turn | came_too_close | waited_in_a_weld | stuck

// Tries every order in which the robots could finish their lines.
fn follow(file: Str, clearance: Int, goes_first: Choices = Map()) -> Outcome {
  programs = Side.all.map(side => read_lines(file, side))
  var pending: List<[Int; 2]> = [[0, 0]], seen = Set<[Int; 2]>()
  while pending.pop() is some(at) {
    if seen.has(at) { continue }
    seen.add(at)
    now = [0, 1].map(arm => programs[arm][at[arm]])
    if now[0].has.any(zone => now[1].has.has(zone)) { return :shared_a_zone }
    if goes_first.any((zone, first) => is_out_of_turn(programs, at, "Z{zone}", first)) {
      return :out_of_turn
    }

    if now[0].shapes.any(one => now[1].shapes.any(other => one.gap_to(other) < F64(clearance))) {
      return :came_too_close
    }

    var can_go_on = false
    for arm, line in now {
      must_wait = line.word == "TAKE" and line.rest.any(zone => now[1 - arm].has.has(zone))
      if must_wait and is_in_a_weld(programs[arm], at[arm]) { return :waited_in_a_weld }
      if must_wait or line.word == "END" { continue }
      var next = at
      next[arm] += 1
      pending.push(next)
      can_go_on = true
    }

    if not can_go_on and now.any(line => line.word != "END") { return :stuck }
  }

  :safe
}

test "the robots come to harm if a line is wrong" {
  expect follow(close_waits_file, 100) == :safe and follow(accepted_with_switch_file, 100) == :safe
  expect follow(accepted_with_switch_file.replace("START\n", "START Z1\n"), 100) == :shared_a_zone
  expect follow(
    accepted_with_switch_file.replace("MOVE H 0 1050 1.0\nGIVE Z2", "MOVE H 0 1050 1.0"),
    100,
  ) == :stuck
  expect follow(accepted_with_switch_file.replace(" Z1", "").replace(" Z2", ""), 100)
    == :came_too_close
  expect follow(close_waits_file.replace("MOVE 3 -600", "SEAM 3 -600"), 0) == :waited_in_a_weld
  expect follow(close_waits_file, 100, goes_first: Map.of_pairs([(4, Side.blue)])) == :out_of_turn
}

// Returns how many programs there were.
fn expect_safe_programs(cell: Cell) -> Int {
  file = file_for(Cell { ..cell, stops_only_at_keyframes: true })
  if file.is_empty() { return 0 }
  expect follow(file, cell.clearance, goes_first: cell.goes_first) == :safe
  for side in Side.all {
    lines = words_of(file, side)
    expect read_program(lines) == cell.program(side)
    for at, words in lines {
      if words[0] == "TAKE" {
        expect words.size > 1 and not ["TAKE", "GIVE"].has(lines[at + 1][0])
      }

      if words[0] == "GIVE" { expect words.size > 1 and lines[at + 1][0] != "GIVE" }
      zones = words.filter_map(word => number(try word.strip_prefix("Z")))
      expect zones == Set.of(zones).keys().sorted()
    }
  }

  1
}

test "robots that know only the file are safe, and make the plan's own moves and welds" {
  set_time_limit(120s)
  expect List.filled_by(150, seed => mixed_plan(seed)).sum(plan => expect_safe_programs(plan.cell))
    > 75
}

test "so they are with choices, and the chosen robot always goes first" {
  set_time_limit(120s)
  plans = List.filled_by(150, seed => {
    plan = mixed_plan(seed).with_choice(1, Side.all[seed % 2])
    plan.with_choice(ZoneNumber(2 + seed % 3), Side.all[seed / 2 % 2])
  })

  expect plans.sum(plan => expect_safe_programs(plan.cell)) > 60
}

test "so they are for crowded plans" {
  set_time_limit(120s)
  cell = busy_plans()[each(0..busy_plans().size)].cell
  _ = expect_safe_programs(Cell { ..cell, joins_tangled_zones: true })
}

test "so they are for any programs that the page allows" (
  one: Sketch,
  other: Sketch,
  clearance: Clearance,
  joins_tangled_zones: Bool,
) {
  (amber, blue) = (one.program(:amber), other.program(:blue))
  _ = expect_safe_programs(Cell { amber, blue, clearance, joins_tangled_zones })
}
