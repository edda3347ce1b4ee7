# Notes

## Open questions
None.

## Rules that always hold
1. The values that I fixed come back unchanged, whether or not the result converged.
2. At every node that I didn't fix, the flows balance to within the reported residual.
3. A result that isn't accurate is marked unconverged. A converged one has no NaN or overflow in it, and
   its values are within the tolerance of the true ones, apart from being rounded to floats.
4. A piece with no fixed value and unbalanced injections is refused, and I'm told exactly its nodes.
   No other piece is refused.
5. Each edge's flow is its conductance times the drop in value along it.
6. Every parallel route counts toward a resistance, and a label never reaches a node that has no
   route to it.
7. No label wins whose score is more than the tolerance below the highest. In a converged answer, plain or
   balanced, every score is from 0 to 1 and within the tolerance of the true one, apart from being rounded
   to a float, and labels that are equal on paper come in the order that they're listed. The one exception
   is plain filling, where two equal labels lie at the very edge of a tie below a higher one, as 1/4, 1/4
   and 1/2 do at a tolerance of 0.25. It may pick the later one and stay converged, since that's still
   tied for the lead. The plain ranking is then unconverged.
8. A ranking begins with the very label and confidence that filling gives for the same request.
9. Nothing in one connected piece changes the scores in another.
10. A reference changes no value outside its own piece. In a converged answer, the choice of reference
    changes no flow, and no difference between two values in one piece, beyond what the tolerance allows.
11. In a converged answer, splitting a node's injection into several with exactly the same sum changes no
    value or flow, beyond what the tolerance allows.
12. In a converged answer, if a piece has fixed values and no injection at any of its other nodes, each of
    its values lies from its lowest fixed value to its highest, exactly. Injections that add up to 0 at a
    node count as none.

## Other rules
- A piece's injections may be off by as much as rounding could explain: the number of them that aren't
  0, times 2^-52, times the sum of their sizes. Whole numbers whose sizes add up to less than 2^53 get
  no allowance, since floats add them exactly.
- Injections at one node add up, and a small one isn't lost among large ones that cancel, except
  within the allowance above. One at a fixed node is absorbed there, and changes nothing.
- A node may be given the same fixed value or label twice.
- Rule 7 outranks README.md's rule for ties. For a balanced winner, and for a ranking's later places, a
  tied label is passed over if one that's listed earlier and isn't tied is too close to it to tell apart.
  If that would leave no tied label, the answer is unconverged.
- Scores that aren't numbers are ranked in the order that their labels are listed. They add nothing to a
  mass, or to the sum that a node's balanced scores are scaled by. If that sum is 0, the scores stay 0.
- Fixed, grounded or labeled nodes cut a network into regions. The tolerance and `max_iterations` apply to
  each region, and to each label, and a solution's `iterations` is the total.
- A region has stopped getting closer after 12 rounds of refining in a row in which neither its imbalance
  nor its values' estimated error, where that's still too large, has come a tenth below its last gain. A
  round ends after 100 such iterations.
- The same input always gets the same answer.
