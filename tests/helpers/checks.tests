// Comparisons that several tests make of an answer.

pub fn are_near(found: [F64], expected: [F64], tolerance: F64 = 1e-9) -> Bool {
  found.size == expected.size
    and every at, number in found { number.is_near(expected[at], tolerance) }
}
