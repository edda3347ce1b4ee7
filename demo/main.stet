// Solves, measures and labels some small networks.

import resistors { Edge, Network, Unbalanced }

fn resistor(from: Int, to: Int, ohms: F64) -> Edge { Edge { from, to, conductance: 1.0 / ohms } }

// A 9 V battery across a Wheatstone bridge, whose meter is the last edge.
fn show_bridge() {
  bridge = Network(4, [
    resistor(0, 1, 100.0),
    resistor(0, 2, 100.0),
    resistor(1, 3, 100.0),
    resistor(2, 3, 120.0),
    resistor(1, 2, 50.0),
  ])

  solution = resistors.solve(bridge, fixed: [(0, 9.0), (3, 0.0)]).or_fail()
  Console.print("Volts: {solution.values.map(volts => volts.to_fixed(3)).join(", ")}")
  Console.print("The meter reads {(solution.flows[4] * 1000.0).to_fixed(3)} mA")
  Console.print("The battery sees {resistors.resistance(bridge, 0, 3).or_fail().to_fixed(3)} ohms")
}

// Water is pumped in at node 3, but the only drain is at node 0.
fn show_refusal() {
  pipes = Network(4, [resistor(0, 1, 1.0), resistor(2, 3, 1.0)])
  _ = resistors.solve(pipes, fixed: [(0, 0.0)], injected: [(3, 2.5)]) catch Unbalanced(refusal) {
    Console.print("Refused: {refusal}")
    return
  }
}

// Two circles of friends, with one friendship between them.
fn show_labels() {
  names = ["Ada", "Ben", "Cy", "Di", "Ed", "Flo", "Gus"]
  pairs = [(0, 1), (0, 2), (1, 2), (2, 3), (3, 4), (3, 5), (4, 5)]
  friends = Network(names.size, pairs.map(((from, to)) => Edge { from, to, conductance: 1.0 }))

  for node, found in resistors.fill_labels<Text>(friends, [(0, "tea"), (5, "coffee")]).or_fail() {
    Console.print(match found {
      some(guess) => "{names[node]}: {guess.label} ({guess.confidence.to_fixed(2)})"
      none => "{names[node]}: unknown"
    })
  }
}

fn main() {
  show_bridge()
  show_refusal()
  show_labels()
}
