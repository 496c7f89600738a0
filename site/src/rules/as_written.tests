// A plain model of the motion that keyframes describe, at any moment and with no samples. It works
// out the joints in its own way, so that it doesn't share a mistake with arm.stet or motion.stet.
import ./arm { Elbow, Shape, Side }
import ./geometry { Point }
import ./program { Program }

const link = 1200.0

// Where an arm is at a moment of its own program, which is in ticks.
pub fn shape_as_written(side: Side, program: Program, moment: F64) -> Shape {
  var from = program.keyframes[program.keyframes.size - 1].spot.point()
  var left = moment
  for keyframe in program.keyframes {
    to = keyframe.spot.point()
    if left < F64(keyframe.travel) {
      part = left / F64(keyframe.travel)
      if keyframe.is_seam {
        return reaching(side, program.elbow, from + (to - from) * part)
      }

      eased = 3.0 * part * part - 2.0 * part * part * part
      return turning(reaching(side, program.elbow, from), reaching(side, program.elbow, to), eased)
    }

    from = to
    left -= F64(keyframe.travel + keyframe.spot_weld)
    if left < 0.0 { break }
  }

  reaching(side, program.elbow, from)
}

// The elbow is one link from the base and one from the gun, so it's beside the point between them.
fn reaching(side: Side, elbow: Elbow, gun: Point) -> Shape {
  base = Point { x: 0.0, y: if side == :amber { -1700.0 } else { 1700.0 } }
  half = (gun - base) * 0.5
  to_the_right = Point { x: -half.y, y: half.x } * (1.0 / half.length())
  aside = (link * link - half.length() * half.length()).sqrt()
  Shape {
    base,
    elbow: base + half + to_the_right * if elbow == :right { aside } else { -aside },
    gun,
  }
}

fn turning(from: Shape, to: Shape, part: F64) -> Shape {
  elbow = from.base + turned(from.base, from.elbow - from.base, to.elbow - to.base, part)
  gun = elbow + turned(from.base, from.gun - from.elbow, to.gun - to.elbow, part)
  Shape { base: from.base, elbow, gun }
}

// A link never points straight back, so its angle from straight ahead never wraps round.
fn turned(base: Point, from: Point, to: Point, part: F64) -> Point {
  ahead = if base.y < 0.0 { 1.0 } else { -1.0 }
  angle = from.x.atan2(from.y * ahead) * (1.0 - part) + to.x.atan2(to.y * ahead) * part
  Point { x: link * angle.sin(), y: link * angle.cos() * ahead }
}
