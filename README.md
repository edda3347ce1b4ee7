# resistors

A Stet package that treats a network's edges as conductors. Fix the values at some nodes, or inject
flow there, and it finds every node's value and every edge's flow. It also measures the effective
resistance between two nodes, and fills in unknown labels from a few known ones.

Add it to a program with `stet add DIR local/resistors`, where DIR is this folder.

```stet
import local/resistors { Edge, Network }

fn main() {
  // Nodes are numbered from 0. A conductance is 1 / resistance.
  network = Network(3, [
    Edge { from: 0, to: 1, conductance: 1.0 },
    Edge { from: 1, to: 2, conductance: 0.5 },
  ])

  solution = resistors.solve(network, fixed: [(0, 9.0), (2, 0.0)]).or_fail()
  Console.print("{solution.values} {solution.flows}")  // [9, 6, 0] [3, 3]

  match resistors.solve(network, fixed: [(2, 0.0)], injected: [(1, 2.0)]) {
    :converged(found) => Console.print("{found.values}")  // [4, 4, 0]
    :unconverged(found) => Console.print("off by up to {found.residual} at a node")
  }

  Console.print("{resistors.resistance(network, 0, 2).or_fail()}")  // 3

  guesses = resistors.fill_labels<Text>(network, [(0, "hot"), (2, "cold")]).or_fail()
  if guesses[1] is some(guess) {
    Console.print("{guess.label} {guess.confidence.to_fixed(2)}")  // hot 0.67
  }
}
```

demo/main.stet has a Wheatstone bridge, a refusal and a small social network.

## Calls

| Call | What it returns |
|-|-|
| `solve(network, fixed, injected, options)` | `values` by node, `flows` by edge (positive from `from` to `to`), and the `residual`, which bounds the imbalance at every node that isn't fixed |
| `resistance(network, from, to, options)` | The effective resistance, which is infinite if no route joins the two |
| `fill_labels(network, known, options)` | For each node, the label that a random walk from it is likeliest to meet first, and that chance. It's none if there's no route to a known node |

Each answer comes as `:converged(answer)` or `:unconverged(answer)`. `or_fail()` takes a converged
one or fails with `Unconverged`, and `best_effort()` takes either. An unconverged answer may be far
off, or not finite.

`Options { tolerance: 1e-10, max_iterations: 1000 }` are the defaults. To converge, the imbalances
have to be within the tolerance of the flow that passes through, and the values' estimated errors
within the tolerance of their range. Conductances that differ by more than about 15 powers of ten
may not converge, and nor will flows that overflow or underflow a float.

`solve` fails with `Unbalanced` if a connected piece has no fixed value and its injections don't add
up to 0. That lists each such piece's nodes. If they do add up to 0, the piece's lowest node gets the
value 0, and is listed in the solution's `grounded`. An unknown node, a negative conductance, a
number that isn't finite, or two values or labels for one node fails with `Invalid`.

## How it works

Parallel links, links in series and dead ends are removed exactly. What's left is solved by conjugate
gradients, preconditioned by approximate elimination. Values are refined in double-length floats, so
the flow in a very good conductor is right even if its ends round to the same value.

With a million nodes, on one core, test/large.stet took 0.5 s for a chain, 6 s for a square grid and
21 s for three million random edges, in at most 1.1 GB. Each resistance takes one such solve, and so
does each label.

## What's proved

These hold for every call of `solve` that returns or fails:
- Fixed values come back unchanged, converged or not.
- At every node that isn't fixed, the injections and the returned flows add up to no more than the
  residual in size, converged or not. The sum is `math.exact_sum`'s, which rounds once.
- Each piece in a refusal has exactly the nodes of one connected piece, none of them fixed, and its
  injections don't balance. Every node that isn't listed is in a piece that has a fixed node or does
  balance. The test of whether a list of injections balances, which allows for rounding, is only tested.
- Input is refused as `Invalid` exactly when it's invalid, and that goes for `Network` too.

Checked on every call: a solution is only marked converged if its values and flows are finite, and
its residual is within the tolerance of its `throughput`.

Only tested, against a plain dense solver and known results: that the solver converges, that the
values are accurate, that each flow is its edge's conductance times its drop, the `throughput`,
resistances and labels. That no call panics or runs forever is only tested too.
