# resistors

This is a Stet package for things that spread through a network along every route at once, such as
current, heat, seepage or influence. You say how well each edge conducts, and then fix the values at
some nodes or inject flow there. The package finds every node's value and every edge's flow.

It can also measure the effective resistance between two nodes, which tells how closely they're connected
when every route counts. And from a few nodes whose labels you know, it can fill in the labels of the rest.

## Getting started

Run `stet add DIR local/resistors` in your program's folder, where DIR is this folder. Then put this in
the program's src/main.stet, and start it with `stet run`. The comments show what it prints.

```stet
import local/resistors { Edge, Network }

fn main() {
  // Nodes are numbered from 0. A conductance is 1 / resistance.
  network = Network(3, [
    Edge { from: 0, to: 1, conductance: 1.0 },
    Edge { from: 1, to: 2, conductance: 0.5 },
  ])

  solution = resistors.solve(network, fixed: [(0, 9.0), (2, 0.0)]).or_fail()
  Console.print("{solution.values} {solution.flows}")  // [9, 6, 0] [3, 3]

  match resistors.solve(network, fixed: [(2, 0.0)], injected: [(1, 2.0)]) {
    :converged(found) => Console.print("{found.values}")  // [4, 4, 0]
    :unconverged(found) => Console.print("off by up to {found.residual} at a node")
  }

  Console.print("{resistors.resistance(network, 0, 2).or_fail()}")  // 3

  guesses = resistors.fill_labels<Text>(network, [(0, "hot"), (2, "cold")]).or_fail()
  if guesses[1] is some(guess) {
    Console.print("{guess.label} {guess.confidence.to_fixed(2)}")  // hot 0.67
  }
}
```

demo/main.stet has a Wheatstone bridge, a refusal and a small social network. You can run it from this
folder with `stet run demo/main.stet`.

## The four calls

| Call | What it returns |
|-|-|
| `solve(network, fixed, injected, options, references)` | It returns `values` by node and `flows` by edge. A flow is positive if it goes from the edge's `from` to its `to`. No node that isn't fixed gains or loses more flow than the `residual`. |
| `resistance(network, from, to, options)` | It returns the effective resistance, which is infinite if no route joins the two nodes. |
| `fill_labels(network, known, options, scoring)` | For each node, it returns the label that a random walk from there is likeliest to meet first, with that chance as its `confidence`. A node gets none if it has no route to a known one. |
| `rank_labels(network, known, options, scoring)` | For each node, it returns all the labels that a walk from there could meet first, in order and with their scores. The first is the one that `fill_labels` gives. The list is empty if the node has no route to a known one. |

A route is a chain of edges whose conductances aren't 0, and a piece is all the nodes that routes join to
each other. An edge with a conductance of 0, or from a node to itself, carries no flow and connects nothing.

### Converged and unconverged answers

Each answer comes as `:converged(answer)` or `:unconverged(answer)`. An unconverged answer may be far
off, or not finite. `or_fail()` takes a converged one or fails with `Unconverged`, and `best_effort()`
takes either.

The default options are `Options { tolerance: 1e-10, max_iterations: 1000 }`. In a converged answer, the
values are within the tolerance of the true ones, as a fraction of their range, and so are labels' scores.
The nodes' imbalances are within the tolerance of the flow that passes through. [Limits](#limits) has the
rare exceptions.

`max_iterations` can be up to 2^56, which you can give to mean no limit. A call keeps going while it's
getting closer, and returns unconverged once it has stopped.

### Refusals

A call fails with `Invalid` if it's given an unknown node, a negative conductance, a number that isn't
finite, or two different values or labels for one node. The program panics if a count of nodes or iterations
is negative or above 2^56, or if a tolerance isn't between 0 and 1, since those break their types.

`solve` fails with `Unbalanced` if a piece has no fixed value and its injections don't add up to 0, since
the flow then has nowhere to go. The refusal lists each such piece's nodes. Injections that are off only
by rounding, as 0.1, 0.2 and -0.3 are, count as adding up to 0.

## Choosing the node to measure from

If a piece has no fixed value and its injections add up to 0, only the differences between its values mean
anything. So its lowest node gets the value 0, and is listed in the solution's `grounded`. Give `solve` a
list of `references` to measure from nodes of your own choosing instead. That keeps the digits that
subtracting afterward would lose.

```stet
import local/resistors { Edge, Network }

fn main() {
  network = Network(3, [
    Edge { from: 0, to: 1, conductance: 1.0 },
    Edge { from: 1, to: 2, conductance: 0.5 },
  ])
  injected = [(0, 3.0), (2, -3.0)]

  usual = resistors.solve(network, injected: injected).or_fail()
  Console.print("{usual.values} {usual.grounded}")  // [0, -3, -9] [0]

  chosen = resistors.solve(network, injected: injected, references: [2]).or_fail()
  Console.print("{chosen.values} {chosen.grounded}")  // [9, 6, 0] [2]
}
```

A reference reads exactly 0, even in an unconverged answer, and takes the place of its piece's lowest
node in `grounded`, which stays in ascending order. If a piece has several, the first that's listed is its
reference, and the others are ordinary nodes. A node may be listed twice, and one that the network doesn't
have fails with `Invalid`.

**In a piece that has a fixed value, a reference does nothing,** since fixed values come back unchanged.
You can tell, because it isn't in `grounded`. Nor does a reference absorb flow, so an unbalanced piece is
still refused.

Converged answers agree on every flow, and on every difference within a piece, to within the tolerance,
whichever reference you choose. The choice can change how many iterations that takes.

## Balancing and ranking labels

Plain scores are chances, so a label that has more known nodes, or better-connected ones, can take
nearly everything. Passing `scoring: :balanced` makes up for that. A label's mass is the sum of its chances
over a piece, where each known node counts once. At each node, each label's chance is divided by its
mass, and the results are scaled to add up to 1.

```stet
import local/resistors { Edge, Network }

fn main() {
  network = Network(5, [
    Edge { from: 0, to: 1, conductance: 3.0 },
    Edge { from: 1, to: 2, conductance: 2.0 },
    Edge { from: 0, to: 3, conductance: 1.0 },
    Edge { from: 3, to: 4, conductance: 1.0 },
  ])
  known: List<(Int, Text)> = [(0, "A"), (2, "B")]

  for guess in resistors.rank_labels(network, known).or_fail()[1] {
    Console.print("{guess.label} {guess.confidence.to_fixed(2)}")  // A 0.60, and then B 0.40
  }

  // A's mass is 3.6, and B's is 1.4.
  if resistors.fill_labels(network, known, scoring: :balanced).or_fail()[1] is some(guess) {
    Console.print("{guess.label} {guess.confidence.to_fixed(2)}")  // B 0.63
  }

  for guess in resistors.rank_labels(network, known, scoring: :balanced).or_fail()[1] {
    Console.print("{guess.label} {guess.confidence.to_fixed(2)}")  // B 0.63, and then A 0.37
  }
}
```

**A balanced score isn't a chance.** Balancing treats the labels as if their groups were about the same
size, so plain scores can do better when many nodes are known and the groups differ much in size.

### Ties

A label is tied for the lead at a node if the score that was computed for it is within the
tolerance of the highest there. That's a plain difference, so with a tolerance of 0.02 and scores of
0.32, 0.333 and 0.347, just the last two are tied. Of those, the one that first appears in `known` wins,
and the confidence is its own score. However loose the tolerance, a label can't win where a walk could
never meet it first.

Each place in a ranking goes to the label that would win among those left, and the scores aren't scaled
again. So a later place's score can be up to the tolerance higher. In a converged answer, labels that are
equal on paper come in the order that they're listed, with one exception that's under [Limits](#limits).
An unconverged answer follows the same rules on the scores that it has, and any that aren't numbers come
last.

## Limits

Most networks meet none of these.

### How far a converged answer can be trusted
- **Its accuracy rests on an estimate of its error, and not on a proved bound.** The estimate can be several
  times too low, so it has to be within a 64th of the tolerance.
- A tolerance that's finer than a float is met only to the nearest float, for scores as well as values. At a
  tolerance of 1e-20, a score of 2/3 converges as 0.6666666666666666, which is off by 3.7e-17.

### What may not converge
- A network may not converge if its conductances differ by more than about 15 powers of ten, as a narrow
  Gaussian kernel's do. Near that limit, the choice of reference can decide it. A 100 by 100 grid that
  converges with no reference doesn't with one whose only edge is 1e30 times weaker than the rest.
- Values may not converge if they're so far from 0 that the drop along a good conductor is under about
  1e-22 of them. Subtract the common part from the fixed values first.
- Flows that overflow or underflow a float may not converge. Nor may values under about 1e-305, even where
  no flow underflows.
- A balanced answer may not converge where plain filling does, if the limit on iterations is tight or the
  tolerance is near the solver's precision. Dividing by a small mass magnifies errors, so it needs sharper
  chances.

Once a call has stopped getting closer, it usually returns within some 1,300 more iterations for each label
and region. A region is a part of the network that fixed, grounded or labeled nodes cut off from the rest.

### Equal labels at the edge of a tie
Two equal labels can lie at the very edge of a tie below a higher one, as 1/4, 1/4 and 1/2 do at a tolerance
of 0.25. Plain filling may then pick the later of the two. It stays converged, since its pick is still tied
for the lead. But a plain ranking is unconverged whenever filling's winner can't be told from a label that's
listed earlier. This comes up with loose tolerances, and a slightly different one usually avoids it.

### What rounding leaves over
Injections only have to add up to 0 to within an allowance for rounding, which NOTES.md gives and you
can't set. It can hide a real imbalance. Along a path of three nodes, 1e40, 1 and -1e40 are accepted, and
converge with a residual of 1.

What's left over in a piece comes off the node whose injections add up to the largest size, or the lowest
such node on an exact tie, so a generator and an equal load at one node change no value. The leftover shows
in the residual, which is judged against the flow through the whole network.

No rule can always tell where the rounding happened, so **a leftover can still cross a very weak edge and
shift the values beyond it.** Say that 0.1, 0.2 and -0.3 are injected on one side of a conductance of 1e-15,
and 5 and -5 at two nodes on the other. The leftover of 2.8e-17 then crosses it, and shifts that side by
0.028 in a converged answer.

## How it works

Parallel links, links in series and dead ends are removed exactly. What's left is solved by conjugate
gradients, preconditioned by approximate elimination. Values are refined in double-length floats, so
the flow in a very good conductor is right even if its ends round to the same value. The elimination
leaves a hub until what hangs from it is gone, so dense groups on a few hubs take tens of iterations.

With a million nodes, on one core, test/large.stet took 0.6 s for a chain, 3 s for a square grid and
17 s for three million random edges, in at most 1.2 GB. Each resistance takes one such solve, and so
does each label, so the time for labels is their number times the network's size.

Plain filling holds just one label's scores at a time. A ranking or a balanced answer keeps a score for each
label that a node could meet first, and for no other. It may refine converged scores further, so that their
errors don't decide a tie, and then a label gets at most twice `max_iterations`.

With a few labels, rankings and balanced answers took 1.1 to 2 times as long as plain filling, and 100,000
small pieces with labels of their own took 0.15 s. With 100 to 1,000 labels in one region they took up to
2.6 times as long, and 3.2 for a balanced ranking of 500 labels on a tree.

## What's proved

These hold for every call that returns or fails, converged or not, unless they say otherwise. None of
them says that an answer is accurate, which is [only tested](#only-tested).

These are proved of all four calls:
- Input is refused as `Invalid` exactly when it's invalid. That's so of `Network` too.
- `or_fail()` returns a converged answer, and fails on any other.

These are proved of `solve`:
- Fixed values come back unchanged.
- In a converged answer, if a piece has fixed values and no injection is listed at any of its other nodes,
  each of its values lies from its lowest fixed value to its highest, exactly. It's only tested that
  injections which add up to 0 at a node count as none.
- At every node that isn't fixed, the injections and the returned flows add up to no more than the
  residual in size. An unconverged solution's residual may be infinite.
- An edge with a conductance of 0, or from a node to itself, carries no flow.
- `throughput` is half the sum of the sizes of the injections at nodes that aren't fixed, and of the
  returned flows along edges that have just one fixed end.
- `grounded` lists, in ascending order, one node from exactly the pieces that have no fixed value, and
  each has the value 0. That's the piece's first listed reference, or its lowest node if it has none.
- Valid input is refused as `Unbalanced` exactly when a connected piece has no fixed value and its
  injections don't balance. The refusal lists every such piece with exactly its nodes, and no other.
- A refusal's pieces and their nodes are in order, no node is listed twice, and each `net_injection`
  is the sum of its piece's injections.
- Injections balance if they're all 0, and never if the others all have one sign. If they go both
  ways, they balance exactly when their sum is within the allowance that NOTES.md gives. For whole
  numbers whose sizes add up to less than 2^53, the sum has to be 0.

These are proved of `resistance`:
- If no route joins the two nodes, it's converged and infinite. Otherwise, one that isn't finite is
  marked unconverged, which is checked on every call.
- From a node to itself, it's 0.

These are proved of `fill_labels`, plain or balanced:
- A known node keeps its label, with a confidence of 1.
- A node has a label exactly when it has a route to a known node. Its label is that of a known node that
  it has a route to.
- Of the labels that are tied for the lead, the first listed wins. That's proved just of the step that
  picks a winner from a node's plain scores. It's only tested that the step gets the right scores in the
  right order, that it subtracts them correctly, and that its pick is the one that's returned.

These are proved of `rank_labels`, plain or balanced:
- A known node has just its own label, with a score of 1.
- A node's ranking is empty exactly when it has no route to a known node. For each label in it, the node
  has a route to one that was given that label.

### Checked on every call
The code tests these of its own answer, and it's proved that one which fails is marked unconverged.
- A solution's values, flows, residual and throughput are finite, and its residual is at most the
  tolerance times its throughput. The throughput is the whole network's, and counts injections that cancel
  at one node, so this says little of a part whose flows are much smaller than the rest.
- Each flow is its edge's conductance times the drop in the returned values, to within rounding:
  5 × 2^-52 of the larger value, and a few of the smallest floats for underflow. That says little of
  a conductor so good that its ends round to the same value. Its flow still has to balance.
- A label's confidence, and each score in a ranking, is a number from 0 to 1.

### Where the proofs stop
- Each sum above is `math.exact_sum`'s, which is trusted to round only once.
- A generic call is proved only for some types: `fill_labels` for `Text` labels, `rank_labels` for `Int`
  labels, and `or_fail` for solutions, resistances and filled `Text` labels. A program that relies on
  those claims for other types has to prove them.
- Nothing is proved of the solver's arithmetic. A solver that never converged would keep all of the
  claims.

### Only tested
The tests check each of these, but nothing proves it.
- The solver converges, `solve` keeps to `max_iterations`, and a label keeps to twice that. Dense groups on
  a few hubs take tens of iterations.
- Converged values, flows, resistances and confidences are within the tolerance of the true ones, and a
  node's label is tied for its likeliest. They're compared with a solver in exact arithmetic, on drawn
  networks of up to 15 nodes, with numbers of either sign and pieces that have no fixed value. Larger ones
  are compared with a plain dense solver, or with known results. This rests on the solver's estimate of its
  error.
- Converged flows, and differences between values in one piece, agree to within the tolerance whichever
  reference you choose.
- A piece with no reference, or with a fixed value, gets exactly the values that it would if `references`
  were empty.
- Labels that are equal on paper are found to be tied in a converged answer. That rests on the solver's
  estimate of its error, which has to be within a 64th of the tolerance in each score.
- A label never wins where a walk could never meet it first, and a ranking has exactly the labels that a
  walk could, once each.
- The masses, the balanced scores and their winner, and the order of a ranking are right. Converged scores
  are within the tolerance of the true ones, and labels that are equal on paper come in the order that
  they're listed, apart from the exception above. Both rest on the solver's estimate of its error.
- A ranking begins with what filling gives, and no piece changes the scores in another.
- Where a piece's injections balance only to within rounding, the leftover comes off its largest net
  injection. Splitting an injection into several with the same sum changes no value or flow.
- An unconverged solution's flows match its values, where nothing has overflowed.
- An `Invalid` names the node or edge that's at fault.
- No call panics or runs forever, and one gives up when it has stopped getting closer.
