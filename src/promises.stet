// The rules that span several generations. Nothing calls these lemmas: they're here to be proved.
import ./lessons { Place }
import ./lineage { Lineage, Plan }
import ./visitors { Visit }
import ./words { Question, Word, occurs_in }

// The word is in a lesson or the correction that the player gave, apart from its capitals.
spec fn is_players(plan: Plan, word: Word) -> Bool {
  (any lesson in plan.taught { lesson.has_word(word) })
    or (plan.correction is some(correction) and correction.lesson.has_word(word))
}

spec fn are_players(plan: Plan, text: [Word]) -> Bool {
  every word in text { is_players(plan, word) }
}

// Each word that any robot says to any question is one that the player taught, or just asked.
pub proof fn no_word_is_made_up(line: Lineage, generation: Size, question: Question) {
  require generation < line.generations.size
  claim if line.generations[generation].robot.answer(question) returns remarks {
    every remark in remarks {
      every word in remark.sentence { is_players(line.plan, word) or occurs_in(word, question) }
    }
  }

  bot = line.generations[generation].robot
  if bot.answer(question) returns remarks {
    prove every remark in remarks {
      every word in remark.sentence { is_players(line.plan, word) or occurs_in(word, question) }
    } by {
      learned_words_are_players(line, generation, remark.source)
      model = bot.lessons[remark.source.lesson].reply[remark.source.sentence]
      copies_are_players(line.plan, model, remark.sentence)
    }
  }
}

proof fn learned_words_are_players(line: Lineage, generation: Size, place: Place) {
  require generation < line.generations.size
  require place.is_in(line.generations[generation].robot.lessons)
  claim are_players(
    line.plan,
    line.generations[generation].robot.lessons[place.lesson].reply[place.sentence],
  )
  decreases generation

  lesson = line.generations[generation].robot.lessons[place.lesson]
  if line.generations[generation].heard.get(place.lesson) is some(demonstration) {
    remark = demonstration.remarks[place.sentence]
    teacher = line.generations[generation - 1].robot
    prove remark.sentence == lesson.reply[place.sentence]
    prove remark.is_drawn_from(teacher.lessons, demonstration.visit.question)
    learned_words_are_players(line, generation - 1, remark.source)
    visitors_words_are_players(line.plan, demonstration.visit)
    model = teacher.lessons[remark.source.lesson].reply[remark.source.sentence]
    copies_are_players(line.plan, model, remark.sentence)
    copies_are_players(line.plan, demonstration.visit.question, remark.sentence)
  } else {
    prove line.plan.taught.has(lesson)
      or (line.plan.correction is some(correction) and correction.lesson == lesson)
    prove every word in lesson.reply[place.sentence] { lesson.has_word(word) }
  }
}

proof fn visitors_words_are_players(plan: Plan, visit: Visit) {
  require plan.accounts_for(visit)
  claim are_players(plan, visit.question)
}

proof fn copies_are_players(plan: Plan, source: [Word], text: [Word]) {
  require are_players(plan, source)
  claim every word in text {
    if occurs_in(word, source) { is_players(plan, word) }
  }
}
