// Picks the label that wins at one node: the first listed of those whose scores are within the
// tolerance of the highest.
//
// Labels are entered from the last listed to the first. So a newcomer wins any tie that it's in,
// and if it isn't in one it leaves the highest score alone. No other scores have to be kept.

import ../solver/region { Tolerance }
import ../solver/wide { Wide }

// Scores are Wide, since two that are within a tight tolerance can round to floats that aren't.
pub type Lead {
  // The winner's number.
  pub readonly label: Int,
  pub readonly score: Wide,
  // This is NaN until a score is a number.
  highest: Wide,
  tolerance: Tolerance,
  // Each label that's been entered, and its score.
  pub readonly entries: ProofOnly<List<(Int, Wide)>>,
}
  // The winner has its own score.
  claim any (label, score) in @entries { label == @label and identical(score, @score) }

  // `highest` is the highest of the scores that are numbers.
  claim any (_, score) in @entries { identical(score, @highest) }
  claim every (_, score) in @entries {
    score.rounded.is_nan() or (score.rounded <= @highest.rounded and not score.exceeds(@highest))
  }

  // The winner is tied for the lead, and no label that's listed before it is.
  claim identical(@score, @highest) or is_close(@score, @highest, @tolerance)
  claim every (label, score) in @entries {
    if label < @label { not is_close(score, @highest, @tolerance) }
  }

spec fn is_close(score: Wide, highest: Wide, tolerance: F64) -> Bool {
  highest.minus(score).rounded <= tolerance
}

pub fn Lead.new(label: Int, score: Wide, tolerance: Tolerance) -> Lead {
  claim identical(result.entries, [(label, score)]) and result.tolerance == tolerance

  Lead { label, score, highest: score, tolerance, entries: proof_only([(label, score)]) }
}

pub fn Lead.enter(edit self, label: Int, score: Wide) {
  proved require every entry in @entries { label < entry.0 }

  claim identical(@entries, old @entries + [(label, score)]) and @tolerance == old @tolerance

  @entries = proof_only(@entries + [(label, score)])
  if @highest.rounded.is_nan() or score.exceeds(@highest) {
    (@label, @score, @highest) = (label, score, score)
  } else if @highest.minus(score).rounded <= @tolerance {
    (@label, @score) = (label, score)
  }
}
