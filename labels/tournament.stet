// Puts one node's labels in order. Each place goes to the label that would win among those left,
// which is the first listed of those within the tolerance of the highest.
//
// A label is known here by its position in a list of scores, which is in the order that the labels
// are listed. Scores are from 0 to 1, or NaN.

import ../solver/region { Tolerance }
import ../solver/wide { Wide }

// It's a tree, so that finding each place doesn't take a look at every label.
pub type Tournament {
  // Item n is the higher of items 2n and 2n + 1, and the second half has the labels' scores.
  highest: List<Wide>,
  tolerance: Tolerance,
}

// These stand in for scores. No tolerance reaches them from a real one, or from each other.
const not_a_number = Wide(-1.0)
const absent = Wide(-2.0)

pub fn Tournament.new(scores: [Wide], tolerance: Tolerance) -> Tournament {
  var width = 1
  while width < scores.size { width *= 2 }

  var tournament = Tournament { highest: List.filled(2 * width, absent), tolerance }
  for at, score in scores {
    tournament.highest[width + at] = if score.rounded.is_nan() { not_a_number } else { score }
  }

  for item in reverse 1..width {
    tournament.highest[item] =
      higher(tournament.highest[2 * item], tournament.highest[2 * item + 1])
  }

  tournament
}

// The label that wins among those left. There has to be one.
pub fn Tournament.winner(self) -> Int {
  highest = @highest[1]
  @first_where(score => {
    margin = @rough_margin(highest, score)
    margin > roughness or (margin >= -roughness and highest.minus(score).rounded <= @tolerance)
  })
}

// How far a score is above the edge of the tie. Plain floats are much faster, and usually enough.
fn Tournament.rough_margin(self, highest: Wide, score: Wide) -> F64 {
  @tolerance - (highest.rounded - score.rounded)
}

// A rough margin is off by less than this.
const roughness = 1e-15

// Two labels that are equal on paper can get scores on either side of the edge of a tie, and then
// the later one wins. So this starts from the winner, and passes over each label that's less than
// `blur` above an earlier one. It returns none if that leaves no label that's tied for the lead.
pub fn Tournament.safe_winner(self, winner: Int, blur: F64) -> Int? {
  if @rough_margin(@highest[1], @highest[@width() + winner]) > blur + roughness { return winner }

  var label = winner
  loop {
    own = @highest[@width() + label]
    if own.minus(@highest_before(label)).rounded >= blur { return label }
    if not @highest[1].exceeds(own) { return none }

    // Any later label whose score is no higher has to wait for this one.
    label = @first_where(score => score.exceeds(own))
  }
}

pub fn Tournament.remove(edit self, label: Int) {
  var item = @width() + label, highest = absent
  @highest[item] = absent
  while item > 1 {
    highest = higher(highest, @highest[item ^ 1])
    item /= 2
    @highest[item] = highest
  }
}

// Finds the first label whose score is high enough. The highest score has to be.
fn Tournament.first_where(self, is_enough: fn(Wide) -> Bool) -> Int {
  var item = 1
  while item < @width() {
    item = 2 * item + if is_enough(@highest[2 * item]) { 0 } else { 1 }
  }

  item - @width()
}

fn Tournament.highest_before(self, label: Int) -> Wide {
  var item = @width() + label, found = absent
  while item > 1 {
    if item % 2 == 1 { found = higher(found, @highest[item - 1]) }
    item /= 2
  }

  found
}

fn higher(a: Wide, b: Wide) -> Wide {
  if b.exceeds(a) { b } else { a }
}

fn Tournament.width(self) -> Int { @highest.size / 2 }
