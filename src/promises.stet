// The rules that span several generations, as lemmas. They're proved, and never run.
import ./lessons { Lesson, Place }
import ./lineage { Lineage, Plan }
import ./robot { says }
import ./visitors { Visit }
import ./words { Question, Word, occurs_in }

// The word is in a lesson or the correction that the player gave, apart from its capitals.
spec fn is_players(plan: Plan, word: Word) -> Bool {
  (any lesson in plan.taught { lesson.has_word(word) })
    or (plan.correction is some(correction) and correction.lesson.has_word(word))
}

spec fn are_players(plan: Plan, text: [Word]) -> Bool {
  every word in text { is_players(plan, word) }
}

// Each word that any robot says to any question is one that the player taught, or just asked.
pub proof fn no_word_is_made_up(line: Lineage, generation: Size, question: Question) {
  require generation < line.generations.size
  claim if line.generations[generation].robot.answer(question) returns remarks {
    every remark in remarks {
      every word in remark.sentence { is_players(line.plan, word) or occurs_in(word, question) }
    }
  }

  bot = line.generations[generation].robot
  if bot.answer(question) returns remarks {
    prove every remark in remarks {
      every word in remark.sentence { is_players(line.plan, word) or occurs_in(word, question) }
    } by {
      learned_words_are_players(line, generation, remark.source)
      model = bot.lessons[remark.source.lesson].reply[remark.source.sentence]
      copies_are_players(line.plan, model, remark.sentence)
    }
  }
}

proof fn learned_words_are_players(line: Lineage, generation: Size, place: Place) {
  require generation < line.generations.size
  require place.is_in(line.generations[generation].robot.lessons)
  claim are_players(
    line.plan,
    line.generations[generation].robot.lessons[place.lesson].reply[place.sentence],
  )
  decreases generation

  lesson = line.generations[generation].robot.lessons[place.lesson]
  if line.generations[generation].heard.get(place.lesson) is some(demonstration) {
    remark = demonstration.remarks[place.sentence]
    teacher = line.generations[generation - 1].robot
    prove remark.sentence == lesson.reply[place.sentence]
    asked = demonstration.visit.question
    prove remark.is_drawn_from(teacher.lessons, teacher.understand(asked))
    learned_words_are_players(line, generation - 1, remark.source)
    visitors_words_are_players(line.plan, demonstration.visit)
    copies_are_players(line.plan, asked, remark.sentence)
    model = teacher.lessons[remark.source.lesson].reply[remark.source.sentence]
    copies_are_players(line.plan, model, remark.sentence)
  } else {
    // The induction ends at a lesson that wasn't overheard, since the player gave that one.
    prove line.plan.taught.has(lesson)
      or (line.plan.correction is some(correction) and correction.lesson == lesson)
  }
}

proof fn visitors_words_are_players(plan: Plan, visit: Visit) {
  require plan.accounts_for(visit)
  claim are_players(plan, visit.question)
}

proof fn copies_are_players(plan: Plan, source: [Word], text: [Word]) {
  require are_players(plan, source)
  claim every word in text {
    if occurs_in(word, source) { is_players(plan, word) }
  }
}

spec fn is_brief(lesson: Lesson, longest: Int) -> Bool {
  lesson.question.size <= longest and every sentence in lesson.reply { sentence.size <= longest }
}

// No question or sentence that the player gave has more than `longest` words.
pub spec fn are_lessons_brief(plan: Plan, longest: Size) -> Bool {
  every lesson in plan.taught { is_brief(lesson, longest) }
    and if plan.correction is some(correction) { is_brief(correction.lesson, longest) }
}

// However many generations there are, no sentence grows far beyond what the player has typed.
pub proof fn sentences_dont_snowball(
  line: Lineage,
  generation: Size,
  question: Question,
  longest: Size,
) {
  require generation < line.generations.size
  require are_lessons_brief(line.plan, longest), question.size <= longest
  claim if line.generations[generation].robot.answer(question) returns remarks {
    every remark in remarks { remark.sentence.size <= 2 * longest + 20 }
  }

  if line.generations[generation].robot.answer(question) returns remarks {
    prove every remark in remarks { remark.sentence.size <= 2 * longest + 20 } by {
      learned_sentences_are_short(line, generation, remark.source, longest)
    }
  }
}

proof fn learned_sentences_are_short(line: Lineage, generation: Size, place: Place, longest: Size) {
  require generation < line.generations.size, are_lessons_brief(line.plan, longest)
  require place.is_in(line.generations[generation].robot.lessons)
  claim line.generations[generation].robot.lessons[place.lesson].reply[place.sentence].size
    <= 2 * longest + 20
  decreases generation

  if line.generations[generation].heard.get(place.lesson) is some(demonstration) {
    remark = demonstration.remarks[place.sentence]
    teacher = line.generations[generation - 1].robot
    asked = demonstration.visit.question
    prove remark.is_drawn_from(teacher.lessons, teacher.understand(asked))
    learned_sentences_are_short(line, generation - 1, remark.source, longest)

    // A visitor asks at most two of the player's questions.
    prove demonstration.visit.question.size <= 2 * longest
  }
}

// Whatever the player has typed, the successors have overheard at most 50,000 conversations in all.
pub proof fn conversations_are_limited(line: Lineage) {
  claim line.generations.sum(generation => generation.heard.size) <= 50_000

  first_conversations_are_limited(line, line.generations.size)
}

proof fn first_conversations_are_limited(line: Lineage, count: Size) {
  require 1 <= count <= line.generations.size
  claim line.generations[..count].sum(generation => generation.heard.size)
    <= (count - 1) * max(line.plan.limit(), 0)
  decreases count

  if count > 1 { first_conversations_are_limited(line, count - 1) }
}

// The corrected robot gives the correction's reply to its question, whatever else it has learned.
pub proof fn correction_is_obeyed(line: Lineage, question: Question) {
  claim if line.plan.correction is some(given)
      and given.generation < line.generations.size
      and given.lesson.is_about(question)
      and line.generations[given.generation].robot.answer(question) returns remarks {
    says(remarks, given.lesson.reply)
  }
}

// The plans are the same, apart from corrections to robots that come after the first `count`.
pub spec fn differ_only_after(a: Plan, b: Plan, count: Int) -> Bool {
  Plan { ..a, correction: none } == Plan { ..b, correction: none }
    and (a.correction?.generation else count) >= count
    and (b.correction?.generation else count) >= count
}

// A robot that comes before the corrected one is just as it would be with no correction.
pub proof fn earlier_robots_ignore_correction(a: Lineage, b: Lineage, count: Size) {
  require count <= a.generations.size, count <= b.generations.size
  require a.plan == b.plan or differ_only_after(a.plan, b.plan, count)
  claim a.shares_robots(b, count)
  decreases count

  if count > 0 {
    at = count - 1
    earlier_robots_ignore_correction(a, b, at)
    mine = a.generations[at]
    other = b.generations[at]
    if at > 0 {
      prove a.plan.visits(at) == b.plan.visits(at)
      prove identical(a.generations[at - 1].robot, b.generations[at - 1].robot)  // By induction.
    }

    // The same visitors asked the same teacher, so the two robots have the same lessons.
    prove mine.heard == other.heard
    prove every index in 0..mine.heard.size {
      mine.robot.lessons[index].reply == other.robot.lessons[index].reply
    }
  }
}

// A successor answers a pinned question, however it's written, just as its predecessor does, unless
// it got the correction to that question.
pub proof fn pinned_answer_is_never_lost(line: Lineage, generation: Size, question: Question) {
  require 1 <= generation < line.generations.size, line.plan.pins.has(words.keys(question))
  require not is_corrected_on(line.plan, generation, question)
  claim if line.generations[generation - 1].robot.answer(question) returns before
      and line.generations[generation].robot.answer(question) returns after {
    after.size == before.size
      and after.size > 0
      and every at, remark in after { remark.sentence == before[at].sentence }
  }

  teacher = line.generations[generation - 1].robot
  successor = line.generations[generation]
  prove any lesson in teacher.lessons { lesson.is_about(question) }
  prove any lesson in successor.robot.lessons { lesson.is_about(question) }
  if teacher.lessons.find_last_where(lesson => lesson.is_about(question)) is some(taught)
      and successor.robot.lessons.find_last_where(lesson => lesson.is_about(question))
        is some(learned) {
    // It overheard its last lesson on the question, and the teacher was reciting its own last one.
    prove learned < successor.heard.size
    demonstration = successor.heard[learned]
    prove demonstration.remarks == teacher.answer(demonstration.visit.question)
    prove says(demonstration.remarks, teacher.lessons[taught].reply)
    prove successor.robot.lessons[learned].reply == teacher.lessons[taught].reply
  }
}

spec fn is_corrected_on(plan: Plan, generation: Size, question: Question) -> Bool {
  plan.correction is some(given)
    and given.generation == generation
    and given.lesson.is_about(question)
}

// With no pins left, the lessons and settings alone decide the robots, whatever was pinned before.
pub proof fn unpinning_restores_the_robots(a: Lineage, b: Lineage) {
  require a.plan.pins.is_empty(), b.plan == Plan { ..a.plan, pins: [] }
  require a.generations.size == b.generations.size
  claim a.shares_robots(b, a.generations.size)

  earlier_robots_ignore_correction(a, b, a.generations.size)
}

// A successor has as many visitors as the limit, and they only use the player's words.
pub proof fn visitors_fill_the_limit(plan: Plan, generation: Size) {
  claim if plan.visits(generation) returns visits {
    visits.size == (if plan.taught.is_empty() { 0 } else { max(plan.limit(), 0) })
      and every visit in visits { plan.accounts_for(visit) }
  }
}

// Only the first visitors make way for pins. The last is never one of them, so the correction keeps
// its place.
pub proof fn pins_change_no_other_visitor(plan: Plan, generation: Size) {
  require plan.has_sound_pins()
  claim if plan.visits(generation) returns pinned
      and Plan { ..plan, pins: [] }.visits(generation) returns usual {
    pinned.size == usual.size
      and pinned.last() == usual.last()
      and every place in plan.pins.size..pinned.size { pinned[place] == usual[place] }
  }
}
