// One arm, drawn no wider than the shape that the rules check.
import ../rules/arm { Shape, Side, link_length }
import ../rules/geometry { Point, polar }

// A part is drawn at the origin, pointing right. This puts it at one point, facing another.
fn placed(at: Point, facing: Point) -> Text {
  "translate({at.x} {at.y}) rotate({(facing - at).angle().to_degrees()})"
}

pub fn skeleton(shape: Shape) -> Text {
  "M {pair(shape.base)} L {pair(shape.elbow)} L {pair(shape.gun)}"
}

pub fn pair(point: Point) -> Text {
  "{point.x.round().to_int_clamped()} {point.y.round().to_int_clamped()}"
}

pub view Robot(side: Side, shape: Shape) {
  <g class="robot {side.name}">
    <g transform="translate({shape.base.x} {shape.base.y})">
      <rect class="plate" x="-260" y="-260" width="520" height="520" rx="60"/>
      <path class="bolts" d="M -195 -195 h 0 M 195 -195 h 0 M -195 195 h 0 M 195 195 h 0"/>
      <circle class="turret" r="190"/>
    </g>
    <path class="shadow" d={skeleton(shape)} transform="translate(45 75)"/>
    <g transform={placed(shape.base, shape.elbow)}>
      <path
        class="link"
        d="M 0 -100 H {link_length} a 100 100 0 0 1 0 200 H 0 a 100 100 0 0 1 0 -200 Z"
      />
      <path class="groove" d="M 230 0 H {link_length - 230.0}"/>
      <circle class="joint" r="62"/>
    </g>
    <g transform={placed(shape.elbow, shape.gun)}>
      <path class="link" d="M 0 -92 L 900 -62 V 62 L 0 92 a 92 92 0 0 1 0 -184 Z"/>
      <path class="groove" d="M 200 0 H 760"/>
      <circle class="joint" r="52"/>
      <rect class="wrist" x="880" y="-78" width="170" height="156" rx="30"/>
      <path class="gun" d="M 1050 -48 L {link_length} -14 V 14 L 1050 48 Z"/>
    </g>
  </g>
}

// The sparks follow the playhead, so they hold still when it does.
pub view Sparks(at: Point, moment: F64) {
  <g class="sparks" transform="translate({at.x} {at.y})">
    <circle class="glow" r="170"/>
    for spark in 0..14 {
      age = (moment * 0.3 + F64(spark) * 0.37).floor_mod(1.0)
      angle = F64(spark) * 2.4 + (moment * 0.3 + F64(spark) * 0.37).floor()
      <path
        d="M {pair(polar(60.0 + age * 260.0, angle))} L {pair(polar(100.0 + age * 320.0, angle))}"
        opacity={1.0 - age}
      />
    }
    <circle class="arc" r="42"/>
  </g>
}

pub view Outline(side: Side, shape: Shape, has_crashed: Bool) {
  <g class="outline {side.name}" class.crashed={has_crashed}>
    <path class="hull" d={skeleton(shape)}/>
    <path class="spine" d={skeleton(shape)}/>
  </g>
}

// A ring round the gun of an arm that would be stuck.
pub view Stuck(at: Point) {
  <circle class="stuck" r="190" transform="translate({pair(at)})"/>
}
