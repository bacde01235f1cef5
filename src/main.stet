// Reads lines from standard input, and prints the session's replies.
import cli
import io
import terminal
import ./display { Display }
import ./session { Session }

const program = "invisible-line"

// Charts playground matches as a transit map, and finds the imaginary friend behind the upsets.
// Type "help" once it has started.
data Options {
  color: When = :auto,  // whether to color the lines
  seed: Int?,           // repeat the same luck
}

type When = auto | on | off

Options is cli.Cli { color as "--color" }

fn find_display(color: When) -> Display {
  has_color = match color {
    :auto => terminal.palette(:output) is :ansi16 | :ansi256 | :true_color
    :on => true
    :off => false
  }

  if Terminal.size(:output) is :ok(columns, _) and columns > 0 {
    return Display { has_color, columns }
  }

  Display { has_color }
}

fn print_reply(lines: [Text]) {
  if lines.is_empty() { return }
  for line in lines { Console.print(line) }
  Console.print("")
}

fn converse(take conversation: Session, color: When) {
  var input = io.stdin()
  print_reply(session.welcome)
  while not conversation.is_over {
    line = input.read_line() else return
    conversation.show_on(find_display(color))  // The window may have been resized.
    print_reply(conversation.respond(line))
  }
}

fn main() -> u8 {
  options = cli.read<Options>(program) catch e { return cli.report(e) }
  conversation =
    Session(find_display(options.color), options.seed else Random.below(Int.max_value()))
  converse(conversation, options.color) catch e { return io.report(2, "{program}: {e}") }
  0
}
