// Compares every pose of one arm with every pose of the other. Time plays no part in this, since a
// delay can bring any two poses together.
import ./arm { Side }
import ./motion { Sample }

// How far each arm has got, as the number of the pose that it's in.
pub data Progress { amber: Int, blue: Int }

pub fn Progress.of(self, side: Side) -> Int {
  if side == :amber { @amber } else { @blue }
}

// The sweeps are added so that two arms can't slip through each other between samples. A gap that
// isn't a number counts as too close.
pub fn are_too_close(amber: Sample, blue: Sample, clearance: F64) -> Bool {
  spec gap = amber.shape.gap_to(blue.shape)
  claim if gap <= clearance + amber.sweep + blue.sweep { result }
  claim if gap > clearance + amber.sweep + blue.sweep { not result }
  claim if not result { gap > clearance }

  not (amber.shape.gap_to(blue.shape) > clearance + amber.sweep + blue.sweep)
}

// There's a row for each of Amber's poses, and a column for each of Blue's.
pub data Clashes { rows: List<List<Bool>> }

pub fn Clashes.has(self, amber: Int, blue: Int) -> Bool {
  0 <= amber < @rows.size and 0 <= blue < @rows[amber].size and @rows[amber][blue]
}

pub fn compare(amber: [Sample], blue: [Sample], clearance: F64) -> Clashes {
  claim every i in 0..amber.size {
    every j in 0..blue.size {
      result.has(i, j) == are_too_close(amber[i], blue[j], clearance)
    }
  }

  Clashes { rows: amber.map(one => blue.map(other => are_too_close(one, other, clearance))) }
}
