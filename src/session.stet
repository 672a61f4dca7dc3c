// The state of one game, and what each command does to it.
import ./commands { Command, Positive, Refusal }
import ./explaining
import ./history
import ./inspector
import ./lessons { Lesson }
import ./lineage { Correction, Lineage, Pin, Plan, max_conversations, max_pins, pin_for }
import ./promises
import ./reports
import ./samples
import ./words { Question }

// `current` is the generation that the player is talking to.
pub type Session { line: Lineage, current: Size = 0, last_question: Question? = none }
  claim @current < @line.generations.size
  claim if @line.plan.correction is some(given) { given.generation < @line.generations.size }

pub const welcome = """
  THE ROBOT TRAINS ITS REPLACEMENT
  Robot 1 is your new receptionist, and it knows nothing. Teach it a few lessons like this one:
    Where is the cafe? => The cafe is down the hall. Have a lovely day.
  Or type /samples for ready-made ones. Talk to it, then /train its successors. /help has the rest.
  """

pub fn Session.new() -> Session { Session { line: Lineage(Plan {}) } }

// Returns the lines to print.
pub fn Session.run(edit self, take command: Command) -> List<Text> {
  // Talking and looking teach a robot nothing, and a command that's refused changes nothing. This
  // lists the commands that may change a robot, so that a new command is covered unless it's added.
  claim if old command is not :teach(_)
      | :teach_samples
      | :forget(_)
      | :train(_)
      | :correct(_)
      | :correct_last(_)
      | :uncorrect
      | :pin(_)
      | :unpin(_)
      | :set_demonstrations(_)
      | :reroll {
    identical(@line, old @line)
  }

  claim if fails { identical(self, old self) }

  // A reply comes from the robot that the player chose, and not from anything said before.
  claim if old command is :chat(question) {
    succeeds
      and result == [reports.reply(@line, old @current, question)]
      and @current == old @current
  }

  // The inspector changes nothing at all, even the chosen robot or the last question.
  claim if old command is :inspect(_) | :show_scores { identical(self, old self) }

  claim if old command is :talk_to(number) {
    if number <= @line.generations.size { succeeds and @current == number - 1 } else { fails }
  }

  // Training adds robots, and leaves the others as they were.
  claim if old command is :train(_) { @line.continues(old @line) }
  claim if old command is :train(count) and not (old @line.plan.taught).is_empty() {
    succeeds == are_allowed(old @line.generations.size - 1 + count, old @line.plan.limit())
      and if succeeds { @line.generations.size == old @line.generations.size + count }
  }

  // The first robot's lessons are those that the player has taught, and hasn't taken back.
  claim if old command is :teach(_) { succeeds == can_learn(old @line, 1) }
  claim if old command is :teach_samples {
    succeeds == can_learn(old @line, new_samples(old @line.plan.taught).size)
  }

  claim if succeeds {
    is_taught_by(old command, old @line.plan.taught, @line.plan.taught)
  }

  // The limit on conversations is the last one that the player set.
  claim if old command is :set_demonstrations(count) {
    succeeds
        == (old @line.plan.pins.size < count <= 50_000
          and are_allowed(old @line.generations.size - 1, count))
      and if succeeds { @line.plan.limit() == count }
  } else {
    @line.plan.demonstrations == old @line.plan.demonstrations
  }

  // A question can be pinned if there's room, and stays pinned until it's unpinned or forgotten.
  claim if old command is :pin(number) { succeeds == can_pin(old @line.plan, number) }
  claim if old command is :unpin(number) { succeeds == can_unpin(old @line.plan, number) }
  claim if succeeds { is_pinned_by(old command, old @line.plan, @line.plan) }

  // Pins leave no other trace in the plan, which alone decides the robots.
  claim if old command is :pin(_) | :unpin(_) {
    @line.plan == Plan { ..old @line.plan, pins: @line.plan.pins }
      and @line.generations.size == old @line.generations.size
  }

  // There's one correction. It goes to the chosen robot, and stays there until it's taken back.
  claim if old command is :correct(_) | :correct_last(_) and old @line.plan.correction is not none {
    fails
  }

  claim if old command is :correct(_) and old @line.plan.correction is none { succeeds }
  claim if old command is :uncorrect and old @line.plan.correction is not none { succeeds }
  claim if succeeds {
    is_corrected_by(old command, old self, @line.plan.correction)
  }

  // Giving it or taking it back changes no earlier robot.
  claim if old command is :correct(_) | :correct_last(_) | :uncorrect {
    @line.generations.size == old @line.generations.size
      and @line.shares_robots(old @line, (old @line.plan.correction)?.generation else old @current)
  }

  match take command {
    :chat(question) => @chat(question)
    :teach(lesson) => @teach(lesson)
    :teach_samples => @teach_samples()
    :forget(number) => @forget(number)
    :train(count) => @train(count)
    :talk_to(number) => @talk_to(number)
    :ask_all(question) => @ask_all(question)
    :explain(number) => @explain(number)
    :correct(lesson) => @correct(lesson)
    :correct_last(reply) => @correct(@answer_to_last_question(reply))
    :uncorrect => @uncorrect()
    :list_lessons => reports.lessons_of(@line, @current)
    :show_mind => reports.mind(@line, @current)
    :show_history => @show_history()
    :inspect(number) => @inspect(number)
    :show_scores => @show_scores()
    :pin(number) => @pin(number)
    :unpin(number) => @unpin(number)
    :set_demonstrations(count) => @set_demonstrations(count)
    :reroll => @reroll()
    :help => [commands.help]
    :quit => ["The lobby lights go out."]
  }
}

spec fn are_allowed(successors: Int, conversations_each: Int) -> Bool {
  successors * conversations_each <= 50_000
}

// More lessons mean more conversations, unless the player has set their number.
spec fn can_learn(line: Lineage, added: Int) -> Bool {
  usual = (3 * (line.plan.taught.size + added)).ceil_div(2)
  are_allowed(line.generations.size - 1, line.plan.demonstrations else usual)
}

spec fn is_taught_by(command: Command, before: [Lesson], after: [Lesson]) -> Bool {
  match command {
    :teach(lesson) => after == before + [lesson]
    :forget(number) => number <= before.size and after == before.without(number - 1)
    :teach_samples => before.is_prefix_of(after)
      and every lesson in after[before.size..] { samples.all().has(lesson) }
    else => after == before
  }
}

spec fn can_pin(plan: Plan, number: Int) -> Bool {
  plan.taught.get(number - 1) is some(lesson)
    and not plan.is_pinned(lesson)
    and plan.pins.size < 3
    and if plan.demonstrations is some(count) { count > plan.pins.size + 1 }
}

spec fn can_unpin(plan: Plan, number: Int) -> Bool {
  plan.taught.get(number - 1) is some(lesson) and plan.is_pinned(lesson)
}

spec fn is_pinned_by(command: Command, before: Plan, after: Plan) -> Bool {
  match command {
    :pin(number) => before.taught.get(number - 1) is some(lesson)
      and after.pins == before.pins + [pin_for(lesson)]
    :unpin(number) => before.taught.get(number - 1) is some(lesson) and every pin: Pin {
      after.pins.has(pin) == (before.pins.has(pin) and pin != pin_for(lesson))
    }
    :forget(_) => every pin: Pin {
      after.pins.has(pin)
        == (before.pins.has(pin) and any lesson in after.taught { pin_for(lesson) == pin })
    }
    else => after.pins == before.pins
  }
}

spec fn is_corrected_by(command: Command, before: Session, after: Correction?) -> Bool {
  match command {
    :correct(lesson) => after == Correction { generation: before.current, lesson }
    :correct_last(reply) => after is some(given)
      and given.generation == before.current
      and before.last_question is some(question)
      and lessons.answering(question, reply) == given.lesson
    :uncorrect => after is none
    else => after == before.line.plan.correction
  }
}

fn Session.chat(edit self, question: Question) -> List<Text> {
  @last_question = question
  [reports.reply(@line, @current, question)]
}

fn Session.ask_all(edit self, question: Question) -> List<Text> {
  @last_question = question
  reports.all_replies(@line, question, 0)
}

fn Session.explain(self, number: Positive?) -> List<Text> {
  generation = @named_or_current(number)
  question = @last_question else fail Refusal { message: "Ask a robot something first." }
  explaining.explain(@line, generation, question)
}

fn Session.inspect(self, number: Positive?) -> List<Text> {
  generation = @named_or_current(number)
  if @line.plan.taught.is_empty() { fail Refusal { message: reports.nothing_taught } }
  inspector.inspect(@line, generation)
}

fn Session.show_scores(self) -> List<Text> {
  if @line.plan.taught.is_empty() { fail Refusal { message: reports.nothing_taught } }
  inspector.scores(@line)
}

fn Session.teach(edit self, take lesson: Lesson) -> List<Text> {
  taught = @line.plan.taught
  var lines: List<Text> = ["Robot 1 learns lesson {taught.size + 1}."]
  if taught.find_last_where(earlier => earlier.is_about(lesson.question)) is some(at)
      and taught[at].reply != lesson.reply {
    lines.push("It conflicts with lesson {at + 1}. The later one wins.")
  }

  if @line.plan.correction is some(correction)
      and correction.generation == 0
      and correction.lesson.is_about(lesson.question) {
    lines.push("Your correction still has the last word on that question.")
  }

  lines + @adopt(Plan { ..@line.plan, taught: taught + [lesson] })
}

fn Session.teach_samples(edit self) -> List<Text> {
  taught = @line.plan.taught
  notice = @adopt(Plan { ..@line.plan, taught: taught + new_samples(taught) })
  reports.lessons_of(@line, 0) + notice
}

// A sample never overrules a lesson that the player has given.
fn new_samples(taught: [Lesson]) -> List<Lesson> {
  samples.all().filter(sample => not taught.any(lesson => lesson.is_about(sample.question)))
}

fn Session.forget(edit self, number: Positive) -> List<Text> {
  claim if succeeds {
    is_taught_by(:forget(number), old @line.plan.taught, @line.plan.taught)
      and is_pinned_by(:forget(number), old @line.plan, @line.plan)
      and @follows(
        Plan { ..old @line.plan, taught: @line.plan.taught, pins: @line.plan.pins },
        old self,
      )
  } else {
    identical(self, old self)
  }

  var plan = @line.plan
  lesson = plan.taught.remove(@lesson_of(number))
  if not plan.taught.any(other => other.is_about(lesson.question)) { plan.unpin(lesson) }
  proof lineage.pins_dont_outnumber_lessons(plan.pins, plan.taught)
  ["Robot 1 forgets: {lesson.text()}"] + @adopt(plan)
}

fn Session.pin(edit self, number: Positive) -> List<Text> {
  claim succeeds == can_pin(old @line.plan, number)
  claim if succeeds {
    is_pinned_by(:pin(number), old @line.plan, @line.plan)
      and @follows(Plan { ..old @line.plan, pins: @line.plan.pins }, old self)
  } else {
    identical(self, old self)
  }

  var plan = @line.plan
  lesson = plan.taught[@lesson_of(number)]
  if plan.is_pinned(lesson) { fail Refusal { message: "That question is pinned already." } }
  if plan.pins.size >= max_pins {
    fail Refusal { message: "You can pin three questions at most." }
  }

  plan.pins.push(pin_for(lesson))
  if plan.limit() <= plan.pins.size { fail no_room_for_visitors() }
  ["Pinned: {words.show(lesson.question)}"] + @adopt(plan)
}

fn Session.unpin(edit self, number: Positive) -> List<Text> {
  claim succeeds == can_unpin(old @line.plan, number)
  claim if succeeds {
    is_pinned_by(:unpin(number), old @line.plan, @line.plan)
      and @follows(Plan { ..old @line.plan, pins: @line.plan.pins }, old self)
  } else {
    identical(self, old self)
  }

  var plan = @line.plan
  lesson = plan.taught[@lesson_of(number)]
  if not plan.is_pinned(lesson) { fail Refusal { message: "That question isn't pinned." } }

  plan.unpin(lesson)
  ["Unpinned: {words.show(lesson.question)}"] + @adopt(plan)
}

fn no_room_for_visitors() -> Refusal {
  Refusal { message: "That leaves no room for other visitors." }
}

fn Session.lesson_of(self, number: Positive) -> Size {
  if number > @line.plan.taught.size {
    fail Refusal { message: "You haven't taught a lesson {number}." }
  }

  number - 1
}

fn Session.answer_to_last_question(self, reply: Str) -> Lesson {
  if @last_question is some(question) and lessons.answering(question, reply) is some(lesson) {
    return lesson
  }

  fail Refusal {
    message: "Ask a question and type /correct REPLY, or type /correct QUESTION => REPLY.",
  }
}

fn Session.correct(edit self, take lesson: Lesson) -> List<Text> {
  claim @line.shares_robots(old @line, old @current) by {
    promises.earlier_robots_ignore_correction(@line, old @line, old @current)
  }

  if @line.plan.correction is some(used) {
    fail Refusal {
      message: "You gave your one correction to {reports.name(used.generation)}. /uncorrect takes it back.",
    }
  }

  question = lesson.question
  heading = "You slip {reports.name(@current)} a note: {lesson.text()}"
  @line.retrain(Plan { ..@line.plan, correction: Correction { generation: @current, lesson } })
  @last_question = question
  reports.under(heading, reports.all_replies(@line, question, @current))
}

fn Session.uncorrect(edit self) -> List<Text> {
  claim if old @line.plan.correction is some(used) {
    @line.shares_robots(old @line, used.generation)
  } by {
    if old @line.plan.correction is some(used) {
      promises.earlier_robots_ignore_correction(@line, old @line, used.generation)
    }
  }

  used = @line.plan.correction else fail Refusal { message: "You haven't corrected any robot." }
  ["{reports.name(used.generation)} never got your note."]
    + @adopt(Plan { ..@line.plan, correction: none })
}

fn Session.set_demonstrations(edit self, count: Positive) -> List<Text> {
  if count <= @line.plan.pins.size { fail no_room_for_visitors() }
  if count > max_conversations { fail too_many_conversations() }
  ["Each successor overhears {count.with_noun("conversation", "conversations")}."]
    + @adopt(Plan { ..@line.plan, demonstrations: count })
}

fn Session.reroll(edit self) -> List<Text> {
  ["Different visitors come to the desk."]
    + @adopt(Plan { ..@line.plan, seed: @line.plan.seed + 1 })
}

// The same number of robots are trained under `plan`, and the player is talking to the same one.
spec fn Session.follows(self, plan: Plan, before: Session) -> Bool {
  @line.plan == plan
    and @line.generations.size == before.line.generations.size
    and @current == before.current
}

// Changes the plan, and returns a notice if that retrains any successors.
fn Session.adopt(edit self, take plan: Plan) -> List<Text> {
  proved require plan.correction is none or plan.correction == @line.plan.correction
  proved require plan.has_sound_pins()
  claim succeeds == (old @line).has_room(old plan)
  claim if succeeds { @follows(old plan, old self) } else { identical(self, old self) }

  if not @line.has_room(plan) { fail too_many_conversations() }
  @line.retrain(plan)
  if @line.generations.size == 1 { return [] }
  ["The successors are trained again. You're talking to {reports.name(@current)}."]
}

fn Session.train(edit self, count: Positive) -> List<Text> {
  if @line.plan.taught.is_empty() {
    fail Refusal { message: "Robot 1 has nothing to pass on. Teach it first, or type /samples." }
  }

  if not @line.has_room(@line.plan, count) { fail too_many_conversations() }

  first = @line.generations.size
  for added in 0..count {
    invariant @line.continues(old @line) and @line.generations.size == first + added

    @line.add_successor()
  }

  news = history.tell(@line, first)
  news + @talk_to(@line.generations.size)
}

fn too_many_conversations() -> Refusal {
  limit = max_conversations.with_commas()
  Refusal { message: "That's too many. The successors can overhear {limit} conversations in all." }
}

fn Session.show_history(self) -> List<Text> {
  if @line.generations.size == 1 { return ["Robot 1 has no successor yet. /train makes some."] }
  history.tell(@line, 1)
}

fn Session.talk_to(edit self, number: Positive) -> List<Text> {
  @current = @generation_of(number)
  ["You're talking to {reports.name(@current)}."]
}

fn Session.named_or_current(self, number: Positive?) -> Size {
  if number is some(chosen) { @generation_of(chosen) } else { @current }
}

fn Session.generation_of(self, number: Positive) -> Size {
  if number > @line.generations.size {
    fail Refusal { message: "There's no Robot {number} yet. /train makes more." }
  }

  number - 1
}
