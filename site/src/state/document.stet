// The plan that's open, and all that follows from it.
import ../rules/arm { Side }
import ../rules/examples { Example }
import ../rules/film { with_waits, without_waits }
import ../rules/review { Review }
import ../rules/spans { Span, track }

pub var plan = Example.near_miss.plan()

// The review only reads the cell, so dragging a delay doesn't compare all of the poses again.
pub live cell = @plan.cell
pub live review = Review(@cell)
pub live jam = @review.jam()

pub live unguarded = without_waits(@review, @plan.delays)

// What the timeline shows. A rejected plan has no cycle, so it shows the programs as they're
// written.
pub live film = with_waits(@review, @plan.delays) else @unguarded

live amber_track = track(@film, @review.waits, @plan.delays, :amber)
live blue_track = track(@film, @review.waits, @plan.delays, :blue)

pub fn track_of(side: Side) -> List<Span> {
  if side == :amber { @amber_track } else { @blue_track }
}
