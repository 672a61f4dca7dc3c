// Turns a typed line into a command.
import unicode
import ./lessons { Lesson, arrow }
import ./words { Question }

pub type Command =
  | chat(Question)
  | teach(Lesson)
  | teach_samples
  | forget(Positive)
  | train(Positive)
  | talk_to(Positive)
  | ask_all(Question)
  | explain(Positive?)
  | correct(Lesson)
  | correct_last(reply: Text)
  | uncorrect
  | list_lessons
  | show_mind
  | show_history
  | inspect(Positive?)
  | show_scores
  | pin(Positive)
  | unpin(Positive)
  | set_demonstrations(Positive)
  | reroll
  | help
  | quit

pub type Positive = Int where it >= 1

// A line that can't be carried out, and what to tell the player. It changes nothing.
pub data Refusal { message: Text }

const usual_successors = 5

pub const help = """
  Anything that you type is said to the robot, unless it's one of these:
    QUESTION => REPLY    teach Robot 1 a lesson
    /samples             teach Robot 1 ten ready-made lessons
    /forget N            take back your lesson N
    /train [N]           add N successors (5 if you don't say), each trained by the one before
    /talk N              talk to Robot N
    /all QUESTION        ask every robot
    /why [N]             trace this robot's reply to your last question, or Robot N's
    /correct REPLY       slip this robot your one correction, for your last question
    /correct Q => REPLY  the same, for any question
    /uncorrect           take the correction back
    /lessons             list what this robot learned from
    /mind                show the words, blanks and habits that it has worked out
    /history             show what was lost and what took hold at each handover
    /inspect [N]         mark this robot, or Robot N, against your lessons
    /scores              show every robot's score
    /pin N               have the question of your lesson N asked at every handover
    /unpin N             take that pin back
    /demos N             let each successor overhear N conversations
    /reroll              train the successors again, with different visitors
    /help, /quit
  """

pub fn parse(line: Str) -> Command {
  command = unicode.trim(line).strip_prefix("/") else {
    return if line.contains(arrow) { :teach(parse_lesson(line)) } else { :chat(words.parse(line)) }
  }

  (name, rest) = unicode.split_prefix_where(command, c => not c.is_space())
  argument = unicode.trim(rest)
  match name.lower_ascii() {
    "teach" => :teach(parse_lesson(argument))
    "lessons" => alone(:list_lessons, name, argument)
    "samples" => alone(:teach_samples, name, argument)
    "mind" => alone(:show_mind, name, argument)
    "history" => alone(:show_history, name, argument)
    "inspect" if argument.is_empty() => :inspect(none)
    "inspect" => :inspect(parse_number(name, argument))
    "scores" => alone(:show_scores, name, argument)
    "pin" => :pin(parse_number(name, argument))
    "unpin" => :unpin(parse_number(name, argument))
    "forget" => :forget(parse_number(name, argument))
    "train" =>
      :train(if argument.is_empty() { usual_successors } else { parse_number(name, argument) })
    "talk" => :talk_to(parse_number(name, argument))
    "all" if argument.is_empty() => fail Refusal {
      message: "/all needs a question, as in /all Hello",
    }
    "all" => :ask_all(words.parse(argument))
    "why" if argument.is_empty() => :explain(none)
    "why" => :explain(parse_number(name, argument))
    "correct" if argument.contains(arrow) => :correct(parse_lesson(argument))
    "correct" => :correct_last(argument)
    "uncorrect" => alone(:uncorrect, name, argument)
    "demos" => :set_demonstrations(parse_number(name, argument))
    "reroll" => alone(:reroll, name, argument)
    "help" => alone(:help, name, argument)
    "quit" => alone(:quit, name, argument)
    else => fail Refusal { message: "There's no /{name}. /help lists the commands." }
  }
}

fn alone(take command: Command, name: Str, argument: Str) -> Command {
  if not argument.is_empty() {
    fail Refusal { message: "Type /{name} with nothing after it." }
  }

  command
}

fn parse_number(name: Str, argument: Str) -> Positive {
  if argument.to_int() is some(number) and number >= 1 { return number }
  fail Refusal { message: "/{name} needs a whole number from 1 up, as in /{name} 3." }
}

fn parse_lesson(text: Str) -> Lesson {
  if text.cut_text(arrow) is (question, some(reply))
      and lessons.parse(question, reply) is some(lesson) {
    return lesson
  }

  fail Refusal { message: "A lesson needs a question and a reply, as in: Hello => Good day." }
}
