// Sees which word of a robot's lessons was meant by one that's mistyped.

// What's left of two words without the letters that they share at their start, and then at their
// end.
data Difference { start: Size, typed: Size, right: Size }

fn difference(typed: [u8], right: [u8]) -> Difference {
  var start = 0
  while start < typed.size and start < right.size and typed[start] == right[start] { start += 1 }

  var typed_end = typed.size, right_end = right.size
  while typed_end > start and right_end > start and typed[typed_end - 1] == right[right_end - 1] {
    typed_end -= 1
    right_end -= 1
  }

  Difference { start, typed: typed_end - start, right: right_end - start }
}

// Whether one letter was added, dropped or changed, or two neighbours changed places.
fn is_one_slip(typed: [u8], right: [u8]) -> Bool {
  if (typed.size - right.size).abs() > 1 { return false }

  found = difference(typed, right)
  at = found.start
  match (found.typed, found.right) {
    (1, 0) | (0, 1) | (1, 1) => true
    (2, 2) => typed[at] == right[at + 1] and typed[at + 1] == right[at]
    else => false
  }
}
