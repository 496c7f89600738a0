// Converts between ticks and places along the timeline.
import page
import ../rules/program { ticks_a_second }
import ./document

// The number of ticks across the timeline, which leaves some room after the cycle's end.
pub live extent = (document.film.length() + ticks_a_second).ceil_div(50) * 50

pub fn percent(ticks: Int) -> F64 { percent_at(F64(ticks)) }
pub fn percent_at(moment: F64) -> F64 { 100.0 * moment / F64(@extent) }

// The moment that's under the pointer, which may be off either end of the timeline.
pub fn moment_under(pointer: PointerEvent) -> F64 {
  lanes = page.rect("#lanes") else return 0.0
  (pointer.client_x - lanes.x) / lanes.width * F64(@extent)
}
