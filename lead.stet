// Picks the label that wins at one node: the first listed of those whose scores are within the
// tolerance of the highest.
//
// Labels are entered from the last listed to the first. So a newcomer wins any tie that it's in,
// and if it isn't in one it leaves the highest score alone. No other scores have to be kept.

import ./solver/region { Tolerance }
import ./solver/wide { Wide }

// Scores are Wide, since two that are within a tight tolerance can round to floats that aren't.
pub type Lead {
  // The winner's position among the labels, in the order that they're listed.
  pub readonly rank: Int,
  pub readonly score: Wide,
  // This is NaN until a score is a number.
  highest: Wide,
}

pub fn Lead.new(rank: Int, score: Wide) -> Lead { Lead { rank, score, highest: score } }

// The label has to be listed before all that were entered so far.
pub fn Lead.enter(edit self, rank: Int, score: Wide, tolerance: Tolerance) {
  if @highest.rounded.is_nan() or score.exceeds(@highest) {
    (@rank, @score, @highest) = (rank, score, score)
  } else if @highest.minus(score).rounded <= tolerance {
    (@rank, @score) = (rank, score)
  }
}
