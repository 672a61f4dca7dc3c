// Reads a line at a time, and prints what the session makes of it.
import cli
import io
import printf
import unicode
import ./commands { Refusal }
import ./session { Session }

// Teach a robot receptionist, and talk to the successors that learn by overhearing it.
// Type /help in the game for its commands.
data Options {}

Options is cli.Cli

// Returns false if the player has quit.
fn play_line(edit game: Session, typed: [u8]) -> Bool {
  text = typed.utf8() else fail Refusal { message: "That line isn't UTF-8 text." }

  // Robots repeat what they're told, so they mustn't be told a terminal's escape codes.
  line = printf.replace_control_chars(unicode.words(text).join(" "))
  if line.is_empty() { return true }

  command = commands.parse(line)
  is_last = command is :quit
  for output in game.run(command) { Console.print(output) }
  not is_last
}

fn main() -> u8 {
  _ = cli.read<Options>("robots") catch e { return cli.report(e) }
  Console.print(session.welcome)

  var game = Session(), input = io.stdin()
  loop {
    line = input.read_line() catch e { return io.report(2, "robots: {e}") }
    typed = line else return 0
    goes_on = play_line(edit game, typed) catch refusal {
      Console.print(refusal.message)
      true
    }

    if not goes_on { return 0 }
  }
}
