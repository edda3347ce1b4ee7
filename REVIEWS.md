# Reviews

## 2027-01-07, at 90de1e9
I found one bug, which takes a very large network, and no converged answer that breaks a rule.

### Bug: dense groups on a few hubs take minutes and don't converge, with every conductance 1
**Input.** Nodes 0, 1 and 2 are hubs, with edges 0–1 and 1–2. Then come 747 groups of 250 nodes, and
group g begins at node 3 + 250g. For each group in turn, add an edge from each of its nodes to every
earlier one in the group, and then one from hub g / 249 (rounded down) to its first node. That's 186,753
nodes and 23,251,124 edges. Call `solve` with node 186,751 fixed at 0, 1 injected at node 4, and the
default options.

**Right answer.** Converged, with node 4 at 4.016. The flow crosses four single edges, and two groups
whose resistances are 2/250 each. NOTES.md says that README.md names what's beyond the solver, and this
is none of those cases.

**What it did.** It returned `:unconverged` after 156 s and 1,000 iterations, so `or_fail()` fails, though
node 4 was right. With a higher limit it converged in 1,046 iterations and 165 s. The same groups on one
hub take 28 iterations and 11 s. With 299 groups of 300 on each of three hubs, it was unconverged after
272 s. The slowness shows at smaller sizes too: on one hub, 149 groups of 150 take 339 iterations.

### For the owner to decide
README.md or NOTES.md allows each of these, but each could hurt a user.
1. **Should a leftover from rounding cross a weak edge?** Edges 0–1 and 1–2 have conductance 1, and 2–3 has
   1e-15. Inject 0.1, 0.2 and -0.3 at nodes 0, 1 and 2, with references [3], and the values are
   [0.4, 0.3, 0, 0]. Also inject 1 and -1 at node 3, which cancel, and they're [0.428, 0.328, 0.028, 0],
   converged, since node 3 now has the largest injection. The same happens if the -1 is at a node beyond 3.
2. **Should a reference in a piece that has a fixed value be refused?** That's NOTES.md's open question. On
   README.md's path, fixed at 9 and 0, reference 1 reads 6, and only `grounded` shows that it was ignored.
   Reference 2, which is fixed at 0, isn't listed in `grounded` either.
3. **Is the allowance for rounding right?** It accepts a stray 0.01 among 100,000 injections of ±10,000.25,
   and converges with a residual of 0.01. Yet it refuses `100.1 - 100.0` against -0.1.
4. **Is the solver's reach enough?** These came back unconverged:
   - A 10 × 10 grid whose reference hangs by an edge of 1e-18.
   - Labels in 7 of 50 sets of 100 points, with a Gaussian kernel a tenth as wide as their clusters.
   - A path with conductances 1 and 1e12, fixed at 300 at its start, with 1e-12 injected at its end.
5. **Should a solve that has stalled stop early?** With `max_iterations` at 2^56, some networks of 11 to 14
   nodes, with conductances over 200 powers of ten, hadn't returned after five minutes.
6. **Are many labels fast enough?** A star with 16,000 labeled leaves and one unknown node took 10 s. A
   balanced ranking of 500 labels on a tree of 20,000 nodes took 4.1 times as long as plain filling with
   `Text` labels, and 3.4 with `Int` ones, where NOTES.md says about 3.2.

### What else I tried
None of this found a fault.
- README.md's three examples in a separate program, and the ticket's cases 5, 6 and 7.
- 382,000 drawn networks of up to 14 nodes, with converged answers compared to exact fractions. They had
  several pieces, open and repeated edges, loops, conductances over up to 200 powers of ten, tolerances
  from 1e-14 to 0.9, and limits from 0 iterations up. I checked values, flows, refusals and `grounded`, that
  references leave other pieces alone, and plain and balanced scores, ties and rankings against filling.
- 65 million solves at tolerances from 1e-10 to 0.01, each compared to a tighter solve, and then a search
  that changed edges to make the error grow. No converged value was off by more than the tolerance.
- Grids of up to 180,000 nodes with a reference behind an edge as weak as 1e-15, grids of two materials,
  conductances scaled from 1e-305 to 1e300, and a ring, a wheel and a star of a million nodes.
