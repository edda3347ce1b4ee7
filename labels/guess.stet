// A label at one node, which is what filling and ranking are both made of.

pub data Guess<Label: Owned> {
  label: Label,
  // The label's score at the node.
  confidence: F64,
}

// For a known node, or one from which a walk can meet no other label first.
pub fn certain(label: Int) -> Guess<Int> { Guess { label, confidence: 1.0 } }
