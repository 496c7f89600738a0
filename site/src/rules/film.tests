import ./delay { DelayLength }
import ./helpers { Tour }
import ./plan { Cell }

const close_looks = 40

fn measured_gap(film: Film, review: Review, moment: F64) -> F64 {
  film.shape_at(review.amber, moment).gap_to(film.shape_at(review.blue, moment))
}

test "no moment has a narrower gap than a miss gives, or a collision before the one that's given" (
  one: Tour,
  other: Tour,
  side: Side,
  length: DelayLength,
) {
  review = Review(Cell { amber: one.program(:amber), blue: other.program(:blue) })
  film = without_waits(review, [Delay { id: 1, side, at: 0, length }])
  moments = List.filled_by(film.length() * close_looks + 1, look => F64(look) / F64(close_looks))
  gaps = moments.map(moment => measured_gap(film, review, moment))
  match film.closest_approach(review) {
    :collision(first) => {
      expect measured_gap(film, review, first) <= 0.5
      expect gaps[..moments.count(moment => moment < first)].all(gap => gap > 0.0)
    }
    :miss(narrowest) => {
      expect gaps.all(gap => gap > 0.0 and gap >= narrowest - 0.5)

      // Nor is it too low. The arms can only close so far between two of these looks.
      sweeps =
        Side.all.sum(it => review.motion(it).samples.map(sample => sample.sweep).max() else 0.0)
      expect gaps.any(gap => gap <= narrowest + sweeps / F64(close_looks) + 0.001)
    }
  }
}
