// Puts one node's labels in order. Each place goes to the label that would win among those left,
// which is the first listed of those within the tolerance of the highest.
//
// A label is known here by its position in a list of scores, which is in the order that the labels
// are listed. Scores are from 0 to 1, or NaN.

import ./solver/region { Tolerance }
import ./solver/wide { Wide }

// A tournament, so that finding each place doesn't take a look at every label.
pub type Ranking {
  // Item n is the higher of items 2n and 2n + 1, and the second half has the labels' scores.
  highest: List<Wide>,
  tolerance: Tolerance,
}

// These stand in for scores. No tolerance reaches them from a real one, or from each other.
const not_a_number = Wide(-1.0)
const absent = Wide(-2.0)

pub fn Ranking.new(scores: [Wide], tolerance: Tolerance) -> Ranking {
  var width = 1
  while width < scores.size { width *= 2 }

  var ranking = Ranking { highest: List.filled(2 * width, absent), tolerance }
  for at, score in scores {
    ranking.highest[width + at] = if score.rounded.is_nan() { not_a_number } else { score }
  }

  for item in reverse 1..width { ranking.update(item) }
  ranking
}

// The label that wins among those left. There has to be one.
pub fn Ranking.winner(self) -> Int {
  @first_where(score => @highest[1].minus(score).rounded <= @tolerance)
}

// Two labels that are equal on paper can get scores on either side of the edge of a tie, and then
// the later one wins. So this starts from the winner, and passes over each label that's less than
// `blur` above an earlier one. It returns none if that leaves no label that's tied for the lead.
pub fn Ranking.safe_winner(self, winner: Int, blur: F64) -> Int? {
  var label = winner
  loop {
    own = @highest[@width() + label]
    if own.minus(@highest_before(label)).rounded >= blur { return label }
    if not @highest[1].exceeds(own) { return none }

    // Any later label whose score is no higher has to wait for this one.
    label = @first_where(score => score.exceeds(own))
  }
}

pub fn Ranking.remove(edit self, label: Int) {
  var item = @width() + label
  @highest[item] = absent
  while item > 1 {
    item /= 2
    @update(item)
  }
}

// Finds the first label whose score is high enough. The highest score has to be.
fn Ranking.first_where(self, is_enough: fn(Wide) -> Bool) -> Int {
  var item = 1
  while item < @width() {
    item = if is_enough(@highest[2 * item]) { 2 * item } else { 2 * item + 1 }
  }

  item - @width()
}

fn Ranking.highest_before(self, label: Int) -> Wide {
  var item = @width() + label, found = absent
  while item > 1 {
    if item % 2 == 1 { found = higher(found, @highest[item - 1]) }
    item /= 2
  }

  found
}

fn Ranking.update(edit self, item: Int) {
  @highest[item] = higher(@highest[2 * item], @highest[2 * item + 1])
}

fn higher(a: Wide, b: Wide) -> Wide {
  if b.exceeds(a) { b } else { a }
}

fn Ranking.width(self) -> Int { @highest.size / 2 }
