// The rules that span several generations, as lemmas. They're proved, and never run.
import ./lessons { Lesson, Place }
import ./lineage { Lineage, Plan }
import ./robot { says }
import ./visitors { Visit }
import ./words { Question, Word, occurs_in }

// The word is in a lesson or the correction that the player gave, apart from its capitals.
spec fn is_players(plan: Plan, word: Word) -> Bool {
  (any lesson in plan.taught { lesson.has_word(word) })
    or (plan.correction is some(correction) and correction.lesson.has_word(word))
}

spec fn are_players(plan: Plan, text: [Word]) -> Bool {
  every word in text { is_players(plan, word) }
}

// Each word that any robot says to any question is one that the player taught, or just asked.
pub proof fn no_word_is_made_up(line: Lineage, generation: Size, question: Question) {
  require generation < line.generations.size
  claim if line.generations[generation].robot.answer(question) returns remarks {
    every remark in remarks {
      every word in remark.sentence { is_players(line.plan, word) or occurs_in(word, question) }
    }
  }

  bot = line.generations[generation].robot
  if bot.answer(question) returns remarks {
    prove every remark in remarks {
      every word in remark.sentence { is_players(line.plan, word) or occurs_in(word, question) }
    } by {
      learned_words_are_players(line, generation, remark.source)
      model = bot.lessons[remark.source.lesson].reply[remark.source.sentence]
      copies_are_players(line.plan, model, remark.sentence)
    }
  }
}

proof fn learned_words_are_players(line: Lineage, generation: Size, place: Place) {
  require generation < line.generations.size
  require place.is_in(line.generations[generation].robot.lessons)
  claim are_players(
    line.plan,
    line.generations[generation].robot.lessons[place.lesson].reply[place.sentence],
  )
  decreases generation

  lesson = line.generations[generation].robot.lessons[place.lesson]
  if line.generations[generation].heard.get(place.lesson) is some(demonstration) {
    remark = demonstration.remarks[place.sentence]
    teacher = line.generations[generation - 1].robot
    prove remark.sentence == lesson.reply[place.sentence]
    prove remark.is_drawn_from(teacher.lessons, demonstration.visit.question)
    learned_words_are_players(line, generation - 1, remark.source)
    visitors_words_are_players(line.plan, demonstration.visit)
    model = teacher.lessons[remark.source.lesson].reply[remark.source.sentence]
    copies_are_players(line.plan, model, remark.sentence)
  } else {
    // The induction ends at a lesson that wasn't overheard, since the player gave that one.
    prove line.plan.taught.has(lesson)
      or (line.plan.correction is some(correction) and correction.lesson == lesson)
  }
}

proof fn visitors_words_are_players(plan: Plan, visit: Visit) {
  require plan.accounts_for(visit)
  claim are_players(plan, visit.question)
}

proof fn copies_are_players(plan: Plan, source: [Word], text: [Word]) {
  require are_players(plan, source)
  claim every word in text {
    if occurs_in(word, source) { is_players(plan, word) }
  }
}

spec fn is_brief(lesson: Lesson, longest: Int) -> Bool {
  lesson.question.size <= longest and every sentence in lesson.reply { sentence.size <= longest }
}

// No question or sentence that the player gave has more than `longest` words.
pub spec fn are_lessons_brief(plan: Plan, longest: Size) -> Bool {
  every lesson in plan.taught { is_brief(lesson, longest) }
    and if plan.correction is some(correction) { is_brief(correction.lesson, longest) }
}

// However many generations there are, no sentence grows far beyond what the player has typed.
pub proof fn sentences_dont_snowball(
  line: Lineage,
  generation: Size,
  question: Question,
  longest: Size,
) {
  require generation < line.generations.size
  require are_lessons_brief(line.plan, longest), question.size <= longest
  claim if line.generations[generation].robot.answer(question) returns remarks {
    every remark in remarks { remark.sentence.size <= 2 * longest + 20 }
  }

  if line.generations[generation].robot.answer(question) returns remarks {
    prove every remark in remarks { remark.sentence.size <= 2 * longest + 20 } by {
      learned_sentences_are_short(line, generation, remark.source, longest)
    }
  }
}

proof fn learned_sentences_are_short(line: Lineage, generation: Size, place: Place, longest: Size) {
  require generation < line.generations.size, are_lessons_brief(line.plan, longest)
  require place.is_in(line.generations[generation].robot.lessons)
  claim line.generations[generation].robot.lessons[place.lesson].reply[place.sentence].size
    <= 2 * longest + 20
  decreases generation

  if line.generations[generation].heard.get(place.lesson) is some(demonstration) {
    remark = demonstration.remarks[place.sentence]
    teacher = line.generations[generation - 1].robot
    prove remark.is_drawn_from(teacher.lessons, demonstration.visit.question)
    learned_sentences_are_short(line, generation - 1, remark.source, longest)

    prove line.plan.accounts_for(demonstration.visit)

    // A visitor asks at most two of the player's questions.
    prove demonstration.visit.question.size <= 2 * longest
  }
}

// Whatever the player has typed, the successors have overheard at most 50,000 conversations in all.
pub proof fn conversations_are_limited(line: Lineage) {
  claim line.generations.sum(generation => generation.heard.size) <= 50_000

  first_conversations_are_limited(line, line.generations.size)
}

proof fn first_conversations_are_limited(line: Lineage, count: Size) {
  require 1 <= count <= line.generations.size
  claim line.generations[..count].sum(generation => generation.heard.size)
    <= (count - 1) * max(line.plan.limit(), 0)
  decreases count

  if count > 1 { first_conversations_are_limited(line, count - 1) }
}

// The corrected robot gives the correction's reply to its question, whatever else it has learned.
pub proof fn correction_is_obeyed(line: Lineage, question: Question) {
  claim if line.plan.correction is some(given)
      and given.generation < line.generations.size
      and given.lesson.is_about(question)
      and line.generations[given.generation].robot.answer(question) returns remarks {
    says(remarks, given.lesson.reply)
  }
}

// The plans are the same, apart from corrections to robots that come after the first `count`.
pub spec fn differ_only_after(a: Plan, b: Plan, count: Int) -> Bool {
  Plan { ..a, correction: none } == Plan { ..b, correction: none }
    and (a.correction?.generation else count) >= count
    and (b.correction?.generation else count) >= count
}

// A robot that comes before the corrected one is just as it would be with no correction.
pub proof fn earlier_robots_ignore_correction(a: Lineage, b: Lineage, count: Size) {
  require count <= a.generations.size, count <= b.generations.size
  require a.plan == b.plan or differ_only_after(a.plan, b.plan, count)
  claim a.shares_robots(b, count)
  decreases count

  if count > 0 {
    at = count - 1
    earlier_robots_ignore_correction(a, b, at)
    mine = a.generations[at]
    other = b.generations[at]
    if at > 0 {
      prove a.plan.visits(at) == b.plan.visits(at)
      prove identical(a.generations[at - 1].robot, b.generations[at - 1].robot)  // By induction.
    }

    // The same visitors asked the same teacher, so the two robots have the same lessons.
    prove mine.heard == other.heard
    prove every index in 0..mine.heard.size {
      mine.robot.lessons[index].reply == other.robot.lessons[index].reply
    }
  }
}
