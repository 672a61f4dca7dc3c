// One robot. It's made from a list of lessons and nothing else, and never changes afterward.
import ./blanks { Blank }
import ./grafting { is_filled_from }
import ./guesses
import ./habits { Habit, Trigger }
import ./lessons { Lesson, Place }
import ./recall { Index, Match }
import ./rules { Example, Rule }
import ./slips { Reading, Vocabulary }
import ./swaps
import ./words { Question, Sentence, Word, occurs_in }

pub type Robot {
  pub readonly lessons: List<Lesson>,
  pub readonly rules: List<Rule>,
  pub readonly habits: List<Habit>,
  pub readonly vocabulary: Vocabulary,
  pub readonly index: Index,
}
  // All that it has worked out comes from its lessons.
  claim identical(@rules, rules.find(@lessons)) and @habits == habits.find(@rules)
  claim identical(@vocabulary, Vocabulary(@lessons)) and @vocabulary.is_of(@lessons)
  claim identical(@index, Index(@lessons, @rules))
  claim lessons.has_last_asked(@index.last_asked, @lessons)

// One sentence of a reply, the sentence in the robot's lessons that it came from, and why it's
// said.
pub data Remark { sentence: Sentence, source: Place, reason: Reason }

// The remark's source is one of the lessons' sentences, and its words are that one's or the
// asker's as they were typed, and not too many. It's only called a recital if it's that very
// sentence, and that lesson's question is the one that was meant.
pub spec fn Remark.is_drawn_from(self, known: [Lesson], reading: Reading) -> Bool {
  if not @source.is_in(known) { return false }
  model = known[@source.lesson].reply[@source.sentence]
  if @reason is :recited {
    return @sentence == model and known[@source.lesson].is_about(reading.meant)
  }

  is_filled_from(@sentence, model, reading.typed)
}

pub spec fn says(remarks: [Remark], reply: [Sentence]) -> Bool {
  remarks.size == reply.size and every at, remark in remarks { remark.sentence == reply[at] }
}

pub type Reason =
  | recited           // The question is one of its lessons.
  | recognized        // It's one of them but for a slip, which changed this sentence.
  | cued(List<Text>)  // These words called for the rule.
  | guessed           // No word rang a bell.
  | came_along        // It's a courtesy in the lesson that the robot imitated.
  | habit(Trigger)

// Habits can lengthen a reply to this many courtesies. After that they crowd out the rarer ones.
const room_for_courtesies = 2

pub fn Robot.new(take lessons: List<Lesson>) -> Robot {
  claim result.lessons == old lessons

  found = rules.find(lessons)
  its_habits = habits.find(found)
  vocabulary = Vocabulary(lessons)
  index = Index(lessons, found)
  Robot { lessons, rules: found, habits: its_habits, vocabulary, index }
}

// What the robot takes a question to be, once it has forgiven any slips.
pub fn Robot.understand(self, question: Question) -> Reading {
  claim result.typed == question

  // It forgives each slip and nothing else, going by its own lessons alone.
  claim result.meant.size == question.size
    and every at, asked in question { slips.is_read_as(asked, result.meant[at], @lessons) }

  // It only supplies words from its own lessons' questions.
  claim every word in result.meant {
    occurs_in(word, question) or any lesson in @lessons { occurs_in(word, lesson.question) }
  }

  // A question from its lessons has no slips.
  claim if @lessons.any(lesson => lesson.is_about(question)) { result.meant == question }

  prove every lesson in @lessons {
    if lesson.is_about(question) {
      every word in question { word.key.is_empty() or lesson.has_word(word) }
    }
  }

  proof slips.slips_are_forgiven(@vocabulary, @lessons, question)
  Reading { typed: question, meant: @vocabulary.forgive(question) }
}

// Only a robot with no lessons says nothing.
pub fn Robot.answer(self, question: Question) -> List<Remark> {
  // It repeats any lesson that no later one contradicts.
  claim every at, lesson in @lessons {
    if lesson.is_about(question) and every later in at + 1..@lessons.size {
      if @lessons[later].is_about(question) { @lessons[later].reply == lesson.reply }
    } {
      says(result, lesson.reply)
    }
  }

  claim every remark in result { remark.is_drawn_from(@lessons, @understand(question)) }
  claim words.breaks_show(sentences_of(result))

  @answer_as_read(@understand(question))
}

// A question with no slip is answered just as it's spelled.
pub proof fn only_slips_change_a_reply(bot: Robot, question: Question) {
  require every asked in question {
    every known: Word { not slips.is_slip_for(asked, known, bot.lessons) }
  }

  claim if bot.answer(question) returns said
      and bot.answer_as_read(Reading { typed: question, meant: question }) returns literal {
    said == literal
  }
}

// A question gets the same sentences of the same lessons, for the same reasons, as it does with its
// slips spelled right. But a sentence that a slip has changed is no recital.
pub proof fn slips_get_the_right_reply(bot: Robot, question: Question) {
  claim if bot.understand(question) returns reading
      and bot.answer(question) returns said
      and bot.answer(reading.meant) returns right {
    said.size == right.size and every at, remark in said {
      remark.source == right[at].source
        and (remark.reason == right[at].reason
          or (remark.reason is :recognized and right[at].reason is :recited))
    }
  }

  if bot.understand(question) returns reading and bot.understand(reading.meant) returns again {
    prove every at, word in reading.meant { again.meant[at] == word } by {
      prove slips.is_read_as(question[at], word, bot.lessons)
      prove every known: Word { not slips.is_slip_for(word, known, bot.lessons) }
    }

    prove again.meant == reading.meant
  }
}

fn Robot.answer_as_read(self, reading: Reading) -> List<Remark> {
  // The last lesson wins a conflict, so that a later lesson can correct an earlier one.
  at = @index.last_lesson_about(reading.meant) else return @improvise(reading)
  if reading.has_slips() { @recite_with_slips(at, reading) } else { @recite(at) }
}

fn Robot.recite(self, lesson: Size) -> List<Remark> {
  claim says(result, @lessons[lesson].reply)
  claim every at, remark in result {
    remark.source.lesson == lesson and remark.source.sentence == at and remark.reason is :recited
  }

  var remarks = List<Remark>()
  for at, sentence in @lessons[lesson].reply {
    remarks.push(Remark { sentence, source: Place { lesson, sentence: at }, reason: :recited })
  }

  remarks
}

// Each blank that has a slip takes the asker's spelling.
fn Robot.recite_with_slips(self, lesson: Size, reading: Reading) -> List<Remark> {
  proved require lesson < @lessons.size and @lessons[lesson].is_about(reading.meant)
  claim every remark in result { remark.is_drawn_from(@lessons, reading) }
  claim words.breaks_show(sentences_of(result))
  claim result.size == @lessons[lesson].reply.size and every at, remark in result {
    remark.source == Place { lesson, sentence: at } and remark.reason is :recited | :recognized
  }

  example = @index.example_for(@rules, lesson)
  filled = swaps.reply(@lessons[lesson], example.blanks(), reading) else return @recite(lesson)

  var remarks = List<Remark>()
  for at, sentence in words.with_breaks_shown(filled) {
    reason: Reason = if sentence == @lessons[lesson].reply[at] { :recited } else { :recognized }
    remarks.push(Remark { sentence, source: Place { lesson, sentence: at }, reason })
  }

  remarks
}

// Imitates the closest lesson, and adds the habits that the question sets off.
fn Robot.improvise(self, reading: Reading) -> List<Remark> {
  best = @index.best_match(@rules, reading.meant) else return []
  plan = plan_reply(best, @habits, reading.meant)
  say(plan, @sentences_for(plan, best.example, reading))
}

// Only the example's sentences have blanks to fill, since a habit has none.
fn Robot.sentences_for(
  self,
  plan: [Intention],
  example: Example,
  reading: Reading,
) -> List<Sentence> {
  claim result.size == plan.size and every at, sentence in result {
    source = plan[at].source
    source.is_in(@lessons)
      and is_filled_from(sentence, @lessons[source.lesson].reply[source.sentence], reading.typed)
  }

  filled = fill_blanks(@lessons[example.lesson], example.blanks(), reading)
  plan.map(intention => {
    source = intention.source
    if source.lesson == example.lesson { return filled[source.sentence] }
    @lessons[source.lesson].reply[source.sentence]
  })
}

fn fill_blanks(lesson: Lesson, blanks: [List<Blank>], reading: Reading) -> List<Sentence> {
  swaps.reply(lesson, blanks, reading) else guesses.reply(lesson, blanks, reading)
}

// There's a sentence for each intention.
fn say(plan: [Intention], take sentences: List<Sentence>) -> List<Remark> {
  claim words.breaks_show(sentences_of(result))
  claim result.size == (old sentences).size and every at, remark in result {
    remark.source == plan[at].source
      and remark.reason == plan[at].reason
      and words.is_repunctuated(remark.sentence, (old sentences)[at])
  }

  var remarks = List<Remark>()
  for at, sentence in words.with_breaks_shown(sentences) {
    remarks.push(Remark { sentence, source: plan[at].source, reason: plan[at].reason })
  }

  remarks
}

// A sentence that the robot means to say, once its blanks are filled.
data Intention { source: Place, reason: Reason }

fn plan_reply(best: Match, all_habits: [Habit], question: Question) -> List<Intention> {
  claim every intention in result { intention.reason is not :recited }

  example = best.example
  keys = words.keys(question)
  room = max(example.templates.size - 1, room_for_courtesies)
  var active = copy all_habits
    .filter(habit => habit.applies_to(keys) and habit.pattern != example.pattern())
    .first_items(room)

  // Habits come first, and the example's other courtesies get whatever room is left.
  var plan = List<Intention>(), spare = room - active.size
  for at, template in example.templates {
    var reason = Reason.came_along
    if at == example.main {
      reason = if best.cues.is_empty() { :guessed } else { :cued(best.cues) }
    } else if active.find_where(habit => habit.pattern == template.pattern) is some(index) {
      reason = :habit(active.remove(index).trigger)
    } else if spare > 0 {
      spare -= 1
    } else {
      continue
    }

    source = Place { lesson: example.lesson, sentence: at }
    plan.push(Intention { source, reason })
  }

  for habit in active {
    intention = Intention { source: habit.source, reason: :habit(habit.trigger) }
    plan.insert(if habit.leads { 0 } else { plan.size }, intention)
  }

  plan
}

pub fn sentences_of(remarks: [Remark]) -> List<Sentence> { remarks.map(remark => remark.sentence) }

pub fn show(remarks: [Remark]) -> Text { words.show_sentences(sentences_of(remarks)) }
