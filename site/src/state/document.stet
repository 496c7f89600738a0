// The plan that's shown, and all that's worked out from it. edits.stet has the ways to change it.
import ../rules/arm { Side }
import ../rules/film { with_waits, without_waits }
import ../rules/listing { listing_for }
import ../rules/rejection { rejection_of }
import ../rules/review { Review }
import ../rules/spans { Span, track }
import ./draft
import ./saved

pub live plan = draft.current?.plan else saved.plan

// The review only reads the cell, so dragging a delay doesn't compare all of the poses again.
pub live cell = @plan.cell
pub live review = Review(@cell)
pub live jam = @review.jam()
pub live rejection = rejection_of(@review)

// Amber's program for its robot and then Blue's, or else neither.
pub live listings = Side.all.filter_map(side => listing_for(@review, side))

pub live unguarded = without_waits(@review, @plan.delays)
pub live unguarded_approach = @unguarded.closest_approach(@review)

// What the timeline shows. A rejected plan has no cycle, so it shows the programs as they're
// written.
pub live film = with_waits(@review, @plan.delays) else @unguarded

live amber_track = track(@film, @review.waits, @plan.delays, :amber)
live blue_track = track(@film, @review.waits, @plan.delays, :blue)

pub fn track_of(side: Side) -> List<Span> {
  if side == :amber { @amber_track } else { @blue_track }
}
