// Whether the little word at `at` is a name in a lesson, and in an asker's new subject.
fn is_name_in_each(question: Str, at: Size) -> (Bool, Bool) {
  text = words.parse(question)
  (in_lesson(text).can_be_copied(at), says_something(text, at))
}

test is_name_in_each {
  "Is May in?", 1      => (true, true)
  "Is - May in?", 2    => (true, true)
  "Is An in?", 1       => (false, true)
  "Is I in?", 1        => (false, false)
  "Is may in?", 1      => (false, false)
  "May I?", 0          => (false, false)
  "Hello. May I?", 1   => (false, false)
  "- May I?", 1        => (false, true)
  "Hello. - May I?", 2 => (false, true)
  "IS MAY IN?", 1      => (false, true)
}
