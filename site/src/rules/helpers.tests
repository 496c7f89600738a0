// Builds programs, routes and zones for the other tests.
import ./arm { Elbow, Side, Spot }
import ./geometry { Point }
import ./program { Keyframe, Program, SpotWeld, Travel, fits }
import ./route { Route }
import ./turns { Choices }
import ./zone_number { ZoneNumber }
import ./zones { Stretch, Zone }

type Along = Int where -5 <= it <= 5
type Across = Int where -2 <= it <= 2
type Brief = Int where 3 <= it <= 12
type Pause = Int where 0 <= it <= 4

// A keyframe on a coarse grid over the car, so that generated arms often get in each other's way.
pub data Visit { x: Along, y: Across, travel: Brief, is_seam: Bool, spot_weld: Pause }
pub data Tour { elbow: Elbow, visits: [Visit; 3] }

pub fn Tour.program(self, side: Side) -> Program {
  var keyframes = @visits.map(visit => {
    spot = side.spot_near(Point { x: F64(visit.x * 300), y: F64(visit.y * 300) })
    Keyframe { spot, travel: visit.travel, is_seam: visit.is_seam, spot_weld: visit.spot_weld }
  })

  keyframes.push(Keyframe { spot: Spot { x: 0, y: -1050 * side.facing }, travel: 10 })
  Program { elbow: @elbow, keyframes }
}

type Sideways = Int where -2350 <= it <= 2350
type Ahead = Int where 0 <= it <= 1700

// A keyframe anywhere within reach, with any times. `ahead` starts at the nearest that a gun can
// be.
pub data Stop { x: Sideways, ahead: Ahead, travel: Travel, is_seam: Bool, spot_weld: SpotWeld }

// Any program that the page allows. A Tour is likelier to be in the other arm's way.
pub data Sketch { elbow: Elbow, stops: List<Stop>, home: Stop }

pub fn Sketch.program(self, side: Side) -> Program {
  var keyframes: List<Keyframe> = [@home.keyframe(side)]
  for stop in @stops {
    longer = [stop.keyframe(side)] + keyframes
    if fits(longer) { keyframes = longer }
  }

  Program { elbow: @elbow, keyframes }
}

fn Stop.keyframe(self, side: Side) -> Keyframe {
  spot = side.spot_near(Point { x: F64(@x), y: F64((@ahead - 1050) * side.facing) })
  Keyframe { spot, travel: @travel, is_seam: @is_seam, spot_weld: @spot_weld }
}

type LowZone = Int where 1 <= it <= 6

// A choice for a zone that a generated plan is likely to have.
pub data Pick { zone: LowZone, first: Side }

pub fn choices_of(picks: [Pick]) -> Choices {
  Map.of(picks, pick => (ZoneNumber(pick.zone), pick.first))
}

// Reads a route such as "..ww.", which has a "w" for each step that welds.
pub fn route(steps: Str) -> Route { Route { welds: steps.bytes.map(step => step == 'w') } }

// The same for an arm that stops only at keyframes, with a "|" at each place, as in "..|ww|.".
pub fn taught(steps: Str) -> Route {
  var places: List<Bool> = [true]
  for leg in steps.split('|') {
    places += List.filled_by(leg.size, step => step == leg.size - 1)
  }

  Route { ..route(steps.replace("|", "")), places }
}

pub fn zone(amber: (Int, Int), blue: (Int, Int)) -> Zone {
  Zone {
    amber: Stretch { first: amber.0, last: amber.1 },
    blue: Stretch { first: blue.0, last: blue.1 },
  }
}
