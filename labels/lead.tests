fn winner(scores: [F64], tolerance: Tolerance) -> Int {
  var lead = Lead(scores.size - 1, Wide(scores[scores.size - 1]), tolerance)
  for label in reverse 0..scores.size - 1 { lead.enter(label, Wide(scores[label])) }
  expect lead.score.rounded.bits() == scores[lead.label].bits()
  lead.label
}

type Eighths = Int where 0 <= it <= 8
type Slack = Int where 1 <= it <= 7

test "the winner is the first label that's within the tolerance of the highest" (
  first: Eighths,
  others: List<Eighths>,
  slack: Slack,
) {
  scores = [first] + others
  expected = scores.find_where(score => scores.all(other => other - score <= slack))
  expect winner(scores.map(score => F64(score) / 8.0), F64(slack) / 8.0) == expected
}

test "a score that isn't a number wins only if none is" {
  nan = F64.nan()
  expect winner([nan, 0.0], 0.9) == 1 and winner([0.0, nan], 0.9) == 0
  expect winner([0.1, nan, 0.8, nan], 0.5) == 2
  expect winner([nan, nan, nan], 0.5) == 0
}

test "digits beyond a float's count, toward a tie or a lead" {
  // These are on either side of the point that's halfway between two floats.
  halfway = Wide(0.5).plus(Wide(2.0.powi(-54)))
  (low, high) = (halfway.minus(Wide(1e-25)), halfway.plus(Wide(1e-25)))
  expect low.rounded < high.rounded

  var lead = Lead(1, high, 1e-20)
  lead.enter(0, low)
  expect lead.label == 0

  // These all round to one float.
  lead = Lead(2, Wide(0.5), 1e-20)
  lead.enter(1, Wide(0.5).plus(Wide(1e-18)))
  lead.enter(0, Wide(0.5))
  expect lead.label == 1
}
