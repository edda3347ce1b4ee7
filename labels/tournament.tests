fn order_of(scores: [Wide], tolerance: Tolerance) -> List<Int> {
  var tournament = Tournament(scores, tolerance), order = List<Int>()
  for _ in scores {
    label = tournament.winner()
    tournament.remove(label)
    order.push(label)
  }

  order
}

type Sixteenths = Int where 0 <= it <= 16
type Slack = Int where 1 <= it <= 15

test "each place goes to the first label that's within the tolerance of the highest that's left" (
  scores: List<Sixteenths>,
  slack: Slack,
) {
  var left = List.filled_by(scores.size, label => label)
  for label in order_of(scores.map(score => Wide(F64(score) / 16.0)), F64(slack) / 16.0) {
    expect label == left.first_where(own => left.all(other => scores[other] - scores[own] <= slack))
    left.retain(other => other != label)
  }
}

test "scores that aren't numbers come last, in the order that they're listed" {
  nan = F64.nan()
  tolerance: Tolerance = each(1e-10, 1.0 - F64.epsilon() / 2.0)
  expect order_of([nan, 0.0, nan, 1.0, nan].map(score => Wide(score)), tolerance) == [3, 1, 0, 2, 4]
}

test "digits beyond a float's count toward a place" {
  half = Wide(0.5)
  scores = [half, half.plus(Wide(1e-21)), half.plus(Wide(1e-18)), Wide(0.9)]
  expect order_of(scores, 1e-20) == [3, 2, 0, 1]
}

test "the safe winner is the first tied label that's a blur or more above all those before it" (
  first: Sixteenths,
  others: List<Sixteenths>,
  slack: Slack,
  blur: Slack,
) {
  scores = [first] + others
  expected = List.filled_by(scores.size, label => label).find_where(label => {
    scores.all(other => other - scores[label] <= slack)
      and scores[..label].all(earlier => scores[label] - earlier >= blur)
  })

  tournament = Tournament(scores.map(score => Wide(F64(score) / 16.0)), F64(slack) / 16.0)
  expect tournament.safe_winner(tournament.winner(), F64(blur) / 16.0) == expected
}
