import ./helpers

test is_one_slip {
  "helo", "hello"   => true
  "ello", "hello"   => true
  "helllo", "hello" => true
  "hellos", "hello" => true
  "jello", "hello"  => true
  "ehllo", "hello"  => true
  "helol", "hello"  => true
  "hello", "hello"  => false
  "hlelp", "hello"  => false
  "lehlo", "hello"  => false
  "elloh", "hello"  => false
  "hel", "hello"    => false
}

// Every text of up to `size` of these letters.
fn spellings(letters: Str, size: Int) -> List<Text> {
  if size == 0 { return [""] }
  longer = spellings(letters, size - 1).flat_map(rest => letters.char_list().map(c => "{c}{rest}"))
  [""] + longer
}

test "one slip is just what a finger can do to a short word" {
  all = spellings("abc", 5)
  for right in all {
    slips = helpers.mistypings(right, "abc")
    for typed in all { expect is_one_slip(typed, right) == slips.has(typed) }
  }
}
