// The state of one game, and what each command does to it.
import ./commands { Command, Positive, Refusal }
import ./lessons { Lesson }
import ./reports
import ./robot { Robot }
import ./samples
import ./words { Question }

pub type Session { first: Robot }

pub const welcome = """
  THE ROBOT TRAINS ITS REPLACEMENT
  Robot 1 is your new receptionist, and it knows nothing. Teach it a few lessons like this one:
    Where is the cafe? => The cafe is down the hall. Have a lovely day.
  Or type /samples for ready-made ones. Then talk to it. /help lists the commands.
  """

pub fn Session.new() -> Session { Session { first: Robot([]) } }

// Returns the lines to print.
pub fn Session.run(edit self, take command: Command) -> List<Text> {
  match take command {
    :chat(question) => @chat(question)
    :teach(lesson) => @teach(lesson)
    :list_lessons => @list_lessons()
    :teach_samples => @teach_samples()
    :show_mind => reports.mind("Robot 1", @first)
    :forget(number) => @forget(number)
    :help => [commands.help]
    :quit => ["The lobby lights go out."]
  }
}

fn Session.chat(self, question: Question) -> List<Text> {
  remarks = @first.answer(question)
  if remarks.is_empty() { return ["Robot 1 blinks at you."] }
  ["Robot 1: {robot.show(remarks)}"]
}

fn Session.teach(edit self, take lesson: Lesson) -> List<Text> {
  var lines: List<Text> = ["Robot 1 learns lesson {@first.lessons.size + 1}."]
  if @first.lessons.find_last_where(earlier => earlier.is_about(lesson.question)) is some(at)
      and @first.lessons[at].reply != lesson.reply {
    lines.push("It conflicts with lesson {at + 1}. The later one wins.")
  }

  @first = Robot(@first.lessons + [lesson])
  lines
}

// A sample never overrules a lesson that the player has given.
fn Session.teach_samples(edit self) -> List<Text> {
  taught = @first.lessons
  added = samples.all().filter(sample => not taught.any(lesson => lesson.is_about(sample.question)))
  @first = Robot(taught + added)
  @list_lessons()
}

fn Session.list_lessons(self) -> List<Text> {
  if @first.lessons.is_empty() { return ["You haven't taught Robot 1 anything yet."] }
  reports.under("You taught Robot 1:", reports.numbered(@first.lessons))
}

fn Session.forget(edit self, number: Positive) -> List<Text> {
  var taught = @first.lessons
  if number > taught.size {
    fail Refusal { message: "You haven't taught a lesson {number}." }
  }

  lesson = taught.remove(number - 1)
  @first = Robot(taught)
  ["Robot 1 forgets: {lesson.text()}"]
}
