// Labels are numbered from 0, in the order that they're first listed, so a lower number wins a tie.
// Past this module a label is just its number, and `known` has one for each node that was given
// one.

import ../network { Invalid, Network }

// Returns the number of each known node's label, and the labels in the order of their numbers.
pub fn number_labels<Label: Key + Copy + Owned>(
  network: Network,
  known: [(Int, Label)],
) -> (List<Int?>, List<Label>) fails Invalid {
  claim succeeds == are_consistent(known, network)
  claim if succeeds {
    result.0.size == network.node_count() and are_numbered(known, result.0, result.1)
  }

  var numbers = Map<Label, Int>(), by_node = List<Int?>.filled(network.node_count(), none)
  for at, (node, label) in known {
    invariant every position, entry in numbers.entry_list() { entry.value == position }
    invariant are_numbered(known[..at], by_node, numbers.keys())

    network.check_node(node)
    number = numbers.get_or_insert(label, numbers.size)
    if by_node[node] is some(earlier) and earlier != number { fail :conflict(node) }
    by_node[node] = number
  }

  (by_node, numbers.keys())
}

// The claims about labels are written in terms of these definitions.

// Each known node exists, and is given just one label.
pub spec fn are_consistent<Label: Exact>(known: [(Int, Label)], network: Network) -> Bool {
  every (node, label) in known {
    0 <= node < network.node_count() and every pair in known { pair.0 != node or pair.1 == label }
  }
}

// The nodes that are known have their labels' positions in `labels`, and no others have any.
spec fn are_numbered<Label: Exact>(
  known: [(Int, Label)],
  numbers: [Int?],
  labels: [Label],
) -> Bool {
  (every (node, label) in known {
    0 <= node < numbers.size
      and numbers[node] is some(number)
      and 0 <= number < labels.size
      and labels[number] == label
  })
    and every node, number in numbers {
      number is none or any pair in known { pair.0 == node }
    }
}

pub spec fn can_reach(node: Int, label: Int, network: Network, known: [Int?]) -> Bool {
  any source, number in known { number == label and network.are_joined(node, source) }
}

pub spec fn is_cut_off(node: Int, network: Network, known: [Int?]) -> Bool {
  every source, number in known { number is none or not network.are_joined(node, source) }
}

// None of these nodes is known, and each has a route to all of these labels. There are only no
// labels if it has a route to none.
pub spec fn can_meet(nodes: [Int], labels: [Int], network: Network, known: [Int?]) -> Bool {
  every node in nodes {
    0 <= node < known.size
      and known[node] is none
      and (every label in labels { can_reach(node, label, network, known) })
      and (labels.size > 0 or is_cut_off(node, network, known))
  }
}
