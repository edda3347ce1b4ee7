// Gives out the places at one node, from its labels' scores, plain or balanced.
//
// Errors can put two labels that are equal on paper on either side of the edge of a tie, and the
// rule for ties would then place the later one first. A place is *safe* if that can't have
// happened.

import ../solver/region { Tolerance }
import ../solver/wide { Wide }
import ./guess { Guess }
import ./tournament { Tournament }

// Two scores may each be off by several times their estimated error.
const blur_per_error = 8.0

pub type Row {
  pub readonly labels: [Int],
  // One for each label.
  scores: List<Wide>,
  tolerance: Tolerance,
  // How far apart errors could put two scores that are equal on paper.
  blur: F64,
  pub readonly is_converged: Bool,
}

// `error` estimates the most that a score is off by. Scores that didn't converge are taken as they
// are, so they have no blur.
pub fn Row.new(
  labels: [Int],
  take scores: List<Wide>,
  tolerance: Tolerance,
  error: F64,
  is_converged: Bool,
) -> Row {
  claim result.labels == labels

  blur = if is_converged { min(blur_per_error * error, tolerance / 2.0) } else { 0.0 }
  Row { labels, scores, tolerance, blur, is_converged }
}

// The winner by the rule for ties alone, which is the one that plain filling picks.
pub fn Row.winner(self) -> Guess<Int> {
  claim @labels.has(result.label)

  @guess_at(Tournament(@scores, @tolerance).winner())
}

// The ranking by the rule for ties alone, or none unless each of its places is safe.
pub fn Row.ranking_if_safe(self) -> List<Guess<Int>>? {
  claim if result is some(guesses) { is_drawn_from(guesses, @labels) }

  var left = Tournament(@scores, @tolerance), guesses = List<Guess<Int>>()
  guesses.reserve(@labels.size)
  while guesses.size < @labels.size {
    at = left.winner()
    if left.safe_winner(at, @blur) != at { return none }
    left.remove(at)
    guesses.push(@guess_at(at))
  }

  guesses
}

// The next three pass over a tied label whose place wouldn't be safe, if another's would. They also
// return whether every place is safe.

pub fn Row.careful_winner(self) -> (Guess<Int>, Bool) {
  claim @labels.has(result.0.label)

  var left = Tournament(@scores, @tolerance)
  @next_place(edit left)
}

pub fn Row.careful_ranking(self) -> (List<Guess<Int>>, Bool) {
  claim is_drawn_from(result.0, @labels)

  @complete([], Tournament(@scores, @tolerance))
}

// `first` gets the first place, whatever the scores.
pub fn Row.careful_ranking_after(self, first: Guess<Int>) -> (List<Guess<Int>>, Bool) {
  proved require @labels.has(first.label)

  claim is_drawn_from(result.0, @labels)

  at = @labels.find(first.label) else panic("the winner is one of the labels")
  is_first_safe = not @scores[..at].any(score => score.minus(@scores[at]).rounded.abs() < @blur)

  var left = Tournament(@scores, @tolerance)
  left.remove(at)
  (guesses, is_safe) = @complete([first], left)
  (guesses, is_first_safe and is_safe)
}

// Adds a place to `guesses` for each label that's left.
fn Row.complete(
  self,
  take guesses: List<Guess<Int>>,
  take left: Tournament,
) -> (List<Guess<Int>>, Bool) {
  proved require every guess in guesses { @labels.has(guess.label) }

  claim is_drawn_from(result.0, @labels)

  var are_safe = true
  guesses.reserve(@labels.size - guesses.size)
  while guesses.size < @labels.size {
    (guess, is_safe) = @next_place(edit left)
    guesses.push(guess)
    are_safe = are_safe and is_safe
  }

  (guesses, are_safe)
}

inline fn Row.next_place(self, edit left: Tournament) -> (Guess<Int>, Bool) {
  claim @labels.has(result.0.label)

  winner = left.winner()
  safe = left.safe_winner(winner, @blur)
  at = safe else winner
  left.remove(at)
  (@guess_at(at), safe is not none)
}

fn Row.guess_at(self, at: Int) -> Guess<Int> {
  Guess { label: @labels[at], confidence: @scores[at].rounded }
}

// It has no other labels, and it's only empty if they are.
pub spec fn is_drawn_from(guesses: [Guess<Int>], labels: [Int]) -> Bool {
  (guesses.size > 0 or labels.size == 0) and every guess in guesses { labels.has(guess.label) }
}
