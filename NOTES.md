# Notes

## Open questions
- The spec doesn't say what values a piece gets when it has no fixed value and its injections do
  balance. Only their differences are determined, so its lowest-numbered node is put at 0, and the
  solution lists that node in `grounded`.
- The spec doesn't say how exactly injections have to balance. As floats, 0.1 + 0.2 - 0.3 isn't 0,
  so a piece may be off by as much as rounding could explain: the number of its nonzero injections,
  times 2^-52, times the sum of their sizes. What's left over shows in the residual. Whole numbers
  whose sizes add up to less than 2^53 get no allowance, since floats add them exactly. Otherwise the
  allowance can hide a real imbalance: 1e40, 1 and -1e40 balance, and so does a stray 0.01 among
  100,000 injections of 10,000.25 or -10,000.25. Should the caller set it? A smaller one would refuse
  some callers who take out the float sum of what they put in.
- The spec doesn't say who wins a tie between labels. If their computed scores are exactly equal, it's
  the one that's listed first. But the solver's error may decide a tie that's only exact on paper, as
  in the middle of a path of 11 nodes. Should scores within the tolerance count as tied?

## Rules that always hold
1. The values that I fixed come back unchanged, whether or not the result converged.
2. At every node that I didn't fix, the flows balance to within the reported residual.
3. A result that isn't accurate is marked unconverged. A converged one has no NaN or overflow in it.
4. A piece with no fixed value and unbalanced injections is refused, and I'm told exactly its nodes.
   No other piece is refused.
5. Each edge's flow is its conductance times the drop in value along it.
6. Every parallel route counts toward a resistance, and a label never reaches a node that has no
   route to it.

## Other rules
- An edge with a conductance of 0, or from a node to itself, carries no flow and connects nothing.
- Injections at one node add up, and a small one isn't lost among large ones that cancel, except
  within the allowance above. One at a fixed node is absorbed there, and changes nothing.
- If a piece with no fixed value balances only to within rounding, what's left over is taken off its
  largest injection, and shows in the residual. It's judged against the whole network's throughput.
- A node may be given the same fixed value or label twice.
- Fixed or labeled nodes cut a network into regions. The tolerance and `max_iterations` apply to each
  region, and to each label, and a solution's `iterations` is the total.
- The same input always gets the same answer.
