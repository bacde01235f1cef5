// Reads lines from standard input, and prints the session's replies.
import cli
import io
import ./session { Session }

const program = "invisible-line"

// Charts playground matches as a transit map, and finds the imaginary friend behind the upsets.
// Type "help" once it has started.
data Options {}

Options is cli.Cli

fn print_reply(lines: [Text]) {
  if lines.is_empty() { return }
  for line in lines { Console.print(line) }
  Console.print("")
}

fn converse(take conversation: Session) {
  var input = io.stdin()
  print_reply(session.welcome)
  while not conversation.is_over {
    line = input.read_line() else return
    print_reply(conversation.respond(line))
  }
}

fn main() -> u8 {
  _ = cli.read<Options>(program) catch e { return cli.report(e) }
  converse(Session()) catch e { return io.report(2, "{program}: {e}") }
  0
}
