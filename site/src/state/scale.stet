// Converts between ticks and places along the timeline.
import page
import ../rules/program { ticks_a_second }
import ./document

// The scale holds still during a drag, or the bars would slide about under the pointer.
var held_extent: Int? = none

// The number of ticks across the timeline, which leaves some room after the cycle's end.
pub live extent = @held_extent else ((document.film.length() + ticks_a_second).ceil_div(50) * 50)

pub fn hold() { @held_extent = @extent }
pub fn let_go() { @held_extent = none }

pub fn percent(ticks: Int) -> F64 { percent_at(F64(ticks)) }
pub fn percent_at(moment: F64) -> F64 { 100.0 * moment / F64(@extent) }

// The moment that's this many pixels from the window's left, which may be off either end of the
// timeline.
pub fn moment_at(x: F64) -> F64 {
  lanes = page.rect("#lanes") else return 0.0
  (x - lanes.x) / lanes.width * F64(@extent)
}
