# Reviews

## 2027-01-07, at 90de1e9
I found one bug, which takes a very large network, and no converged answer that breaks a rule.

### Bug: dense groups on a few hubs take minutes and don't converge, with every conductance 1
**Input.** Nodes 0, 1 and 2 are hubs, with edges 0–1 and 1–2. Then come 747 groups of 250 nodes, and
group g begins at node 3 + 250g. For each group in turn, add an edge from each of its nodes to every
earlier one in the group, and then one from hub g / 249 (rounded down) to its first node. That's 186,753
nodes and 23,251,124 edges. Call `solve` with node 186,751 fixed at 0, 1 injected at node 4, and the
default options.

**Right answer.** Converged, with node 4 at 4.016. The flow crosses four single edges, and two groups
whose resistances are 2/250 each. NOTES.md says that README.md names what's beyond the solver, and this
is none of those cases.

**What it did.** It returned `:unconverged` after 156 s and 1,000 iterations, so `or_fail()` fails, though
node 4 was right. With a higher limit it converged in 1,046 iterations and 165 s. The same groups on one
hub take 28 iterations and 11 s. With 299 groups of 300 on each of three hubs, it was unconverged after
272 s. The slowness shows at smaller sizes too: on one hub, 149 groups of 150 take 339 iterations.

### For the owner to decide
README.md or NOTES.md allows each of these, but each could hurt a user.
1. **Should a leftover from rounding cross a weak edge?** Edges 0–1 and 1–2 have conductance 1, and 2–3 has
   1e-15. Inject 0.1, 0.2 and -0.3 at nodes 0, 1 and 2, with references [3], and the values are
   [0.4, 0.3, 0, 0]. Also inject 1 and -1 at node 3, which cancel, and they're [0.428, 0.328, 0.028, 0],
   converged, since node 3 now has the largest injection. The same happens if the -1 is at a node beyond 3.
2. **Should a reference in a piece that has a fixed value be refused?** That's NOTES.md's open question. On
   README.md's path, fixed at 9 and 0, reference 1 reads 6, and only `grounded` shows that it was ignored.
   Reference 2, which is fixed at 0, isn't listed in `grounded` either.
3. **Is the allowance for rounding right?** It accepts a stray 0.01 among 100,000 injections of ±10,000.25,
   and converges with a residual of 0.01. Yet it refuses `100.1 - 100.0` against -0.1.
4. **Is the solver's reach enough?** These came back unconverged:
   - A 10 × 10 grid whose reference hangs by an edge of 1e-18.
   - Labels in 7 of 50 sets of 100 points, with a Gaussian kernel a tenth as wide as their clusters.
   - A path with conductances 1 and 1e12, fixed at 300 at its start, with 1e-12 injected at its end.
5. **Should a solve that has stalled stop early?** With `max_iterations` at 2^56, some networks of 11 to 14
   nodes, with conductances over 200 powers of ten, hadn't returned after five minutes.
6. **Are many labels fast enough?** A star with 16,000 labeled leaves and one unknown node took 10 s. A
   balanced ranking of 500 labels on a tree of 20,000 nodes took 4.1 times as long as plain filling with
   `Text` labels, and 3.4 with `Int` ones, where NOTES.md says about 3.2.

### What else I tried
None of this found a fault.
- README.md's three examples in a separate program, and the ticket's cases 5, 6 and 7.
- 382,000 drawn networks of up to 14 nodes, with converged answers compared to exact fractions. They had
  several pieces, open and repeated edges, loops, conductances over up to 200 powers of ten, tolerances
  from 1e-14 to 0.9, and limits from 0 iterations up. I checked values, flows, refusals and `grounded`, that
  references leave other pieces alone, and plain and balanced scores, ties and rankings against filling.
- 65 million solves at tolerances from 1e-10 to 0.01, each compared to a tighter solve, and then a search
  that changed edges to make the error grow. No converged value was off by more than the tolerance.
- Grids of up to 180,000 nodes with a reference behind an edge as weak as 1e-15, grids of two materials,
  conductances scaled from 1e-305 to 1e300, and a ring, a wheel and a star of a million nodes.

## 2027-01-08, at 8b1a173
A second review of the same code. I found one bug, which is rare and small.

### Bug: a converged `solve` can be off by more than the tolerance
**Input.** There are 639 nodes, in layers of four. For each node i from 4 to 638 in turn, and each j from 0
to 3, add an edge of conductance 1 from i to (i / 4 - 1) × 4 + j, dividing downward. Then add edges from 0 to
536 and from 536 to 638, each of conductance 1e6. Call `solve` with node 0 fixed at 1 and node 638 at 0, and
with `Options { max_iterations: 20 }`, so the tolerance is the default.

**Right answer.** Node 137 within 1e-10 of 0.8595567256973, which exact fractions give, or else unconverged.
That's NOTES.md's rule 3, and README.md says that converged values are within the tolerance of the true
ones. The range of values is 1.

**What it did.** It returned `:converged` with node 137 at 0.8595567258360, which is off by 1.39e-10. In all,
158 nodes are off by more than 1e-10. With a limit of 21, every value is within 4e-11, yet it's unconverged.

It doesn't take a tight limit. These are converged with the default 1,000 iterations:
- The same network at a tolerance of 1.1e-10, where node 137 has the same error.
- 762 nodes, each with edges of conductance 1 to the four before it that exist, nearest first. Then come
  0–476 and 476–761 at 1e6, and nodes 0 and 761 are fixed at 1 and 0. At a tolerance of 2.5e-8, node 104
  reads 0.8865621178 for 0.8865620849, which is off by 3.3e-8.

I screened nearly five million such strips with a scratch copy of the solver, and tried the likeliest at
900 tolerances each in the committed package. 53 broke the rule at some tolerance. The error above is the
worst that I saw for its tolerance, and I saw none with both options at their defaults.

### For the owner to decide
1. **Should a value be able to fall outside the fixed ones?** Take a grid 4 wide and 100 long, numbered row
   by row, with conductances of 1, and join each node by 0.1 to node 400. With node 0 fixed at 1 and node 400
   at 0, four values are negative, down to -1.6e-14, and node 399 reads 2.8e-15 for 3.0e-14. The tolerance
   allows it, but a caller who takes a logarithm to measure the decay gets NaN.
2. **Should a tolerance finer than a float be able to converge?** On a path with conductances 1 and 2 and a
   label at each end, a tolerance of 1e-20 converges with a confidence of 0.6666666666666666. That's the
   nearest float to 2/3, but it's off by 3.7e-17, and rule 9 makes no exception for rounding.
3. **Should a huge `max_iterations` panic?** A caller may mean "no limit" by one. 2^62 breaks the type and
   stops the program, and README.md warns only of negative counts.

### What else I tried
None of this found a fault.
- 160,000 networks of up to 8 nodes, mixing conductances from 5e-324 to the largest float, with converged
  values, resistances and scores compared to exact fractions. Also injections and fixed values that
  overflow, and a network with no nodes.
- 40,000 networks of 20 to 600 nodes in 13 shapes, such as chains of dense groups, nested bridges and
  strips, through all four calls against direct elimination. All converged but two plain rankings at a
  tolerance of 0.3, and each ranking began with filling's answer.
- Those shapes at 200,000 nodes, and million-node grids of two materials mixed at random, up to 1e14
  apart. All converged, though an even mix at 1e14 took 532 iterations.
- Rankings and balanced answers with 5 and 300 labels, at tolerances up to 0.1. They took at most 2.7 times
  as long as plain filling.
- Releasing a program that imports the package, with labels that are variants, records, tuples and `Bool`s,
  and with several tasks measuring one network.
