# Notes

## Open questions
None.

## Rules that always hold
1. The values that I fixed come back unchanged, whether or not the result converged.
2. At every node that I didn't fix, the flows balance to within the reported residual.
3. A result that isn't accurate is marked unconverged. A converged one has no NaN or overflow in it, and
   its values are within the tolerance of the true ones, apart from being rounded to floats.
4. A piece with no fixed value and unbalanced injections is refused, and I'm told exactly its nodes.
   No other piece is refused.
5. Each edge's flow is its conductance times the drop in value along it.
6. Every parallel route counts toward a resistance, and a label never reaches a node that has no
   route to it.
7. Where the likeliest labels at a node are equal on paper, a converged answer never picks one of them
   over another that's listed earlier.
8. No label wins whose score is more than the tolerance below the highest.
9. In a converged answer, plain or balanced, every score is from 0 to 1 and within the tolerance of the
   true one, and labels that are equal on paper come in the order that they're listed. The one exception
   is plain filling, where two equal labels lie at the very edge of a tie below a higher one, as 1/4, 1/4
   and 1/2 do at a tolerance of 0.25. It may pick the later one and stay converged, since that's still
   tied for the lead. The plain ranking is then unconverged.
10. A ranking begins with the very label and confidence that filling gives for the same request.
11. Nothing in one connected piece changes the scores in another.
12. In a converged answer, the choice of reference changes no flow, and no difference between two values
    in one piece, beyond what the tolerance allows.
13. A piece that has no reference node gets exactly the values that it would if the call had none.
14. In a converged answer, splitting a node's injection into several with exactly the same sum changes no
    value or flow, beyond what the tolerance allows.
15. In a converged answer, if a piece has fixed values and no injection at any of its other nodes, each of
    its values lies from its lowest fixed value to its highest, exactly. Injections that add up to 0 at a
    node count as none.

## Other rules
- An edge with a conductance of 0, or from a node to itself, carries no flow and connects nothing.
- A piece that has no fixed value and whose injections balance has one node put at exactly 0, converged or
  not, and its other values are measured from that. It's the first of the caller's `references` that's in
  the piece, or else its lowest node. The solution lists those nodes in `grounded`, in ascending order.
- In a piece that has a fixed value, a reference is an ordinary node. The piece gets the answer that it
  would get without it, and it isn't listed in `grounded`, even if it's fixed at 0.
- A piece's later references are ordinary nodes, and a node may be listed twice. One that the network
  doesn't have is refused as invalid, wherever it is in the list, and even if a piece is unbalanced too.
- A piece's injections may be off by as much as rounding could explain: the number of them that aren't
  0, times 2^-52, times the sum of their sizes. Whole numbers whose sizes add up to less than 2^53 get
  no allowance, since floats add them exactly. Callers don't set it, and it can hide a real imbalance.
- Injections at one node add up, and a small one isn't lost among large ones that cancel, except
  within the allowance above. One at a fixed node is absorbed there, and changes nothing.
- In each piece that has no fixed value and balances only to within rounding, what's left over comes
  off the node whose injections add up to the largest size, or the lowest such node on an exact tie.
  It shows in the residual, and is judged against the whole network's throughput.
- A label is tied for the lead at a node if its score is within the call's tolerance of the highest
  there, as a plain difference between scores. So near ties don't chain. Of those that are tied, the
  one that first appears in the list of known nodes wins, and the confidence is its own score.
- However loose the tolerance, a label can't win at a node where a walk could never meet it first.
- Scores are plain, which are chances, unless the caller asks for balanced ones. For those, each label's
  chance is divided by its mass, and a node's results are scaled to add up to 1. A label's mass is the
  sum of its chances over the whole connected piece, where a known node counts once.
- A node's ranking has exactly the labels that a walk from it could meet first, once each. Each place
  goes to the label that would win among those left, and the scores aren't scaled again. A known node
  has just its own label, at 1, and a node with no route to a known one has none.
- Rule 9 outranks the rule for ties. For a balanced winner, and for a ranking's later places, a tied label
  is passed over if one that's listed earlier and isn't tied is too close to it to tell apart. If that
  would leave no tied label, the answer is unconverged.
- A balanced answer is converged only if the balanced scores are accurate, however unequal the masses.
- An unconverged answer picks and ranks labels by the same rules, on the scores that it has. Scores that
  aren't numbers come last, in the order that their labels are listed. They add nothing to a mass, or
  to the sum that a node's balanced scores are scaled by. If that sum is 0, the scores stay 0.
- A node may be given the same fixed value or label twice.
- Fixed, grounded or labeled nodes cut a network into regions. The tolerance and `max_iterations` apply to
  each region, and to each label, and a solution's `iterations` is the total. For a ranking or a balanced
  answer, scores that converge within the limit may get as many iterations again and no more, which rules
  7 and 9 need.
- A region that has stopped getting closer is given up as unconverged, however large the limit. That's
  after 12 rounds of refining in a row in which neither its imbalance nor its values' estimated error, where
  that's still too large, has come a tenth below its last gain. A round ends after 100 such iterations.
- A ranking or a balanced answer may take as long as README.md says: about twice as long as plain filling
  with a few labels, and about 3.2 times with hundreds. It may keep a score for each label that a node
  could meet first, and for no other.
- Dense groups on a few hubs converge in tens of iterations, whatever the number and size of the groups.
- The solver needn't reach every network. What's beyond it is marked unconverged, and README.md says
  what that is. Each label may cost a solve.
- The same input always gets the same answer.
