// Reads lines from standard input, and prints the session's replies.
import cli
import io
import system
import terminal
import ./book
import ./book_file { BookFile }
import ./display { Display }
import ./session { Session }

const program = "invisible-line"

// Nothing else writes a file.
claim never uses files except [files.read, BookFile.save]

// Charts playground matches as a transit map, and finds the imaginary friend behind the upsets.
// Type "help" once it has started.
data Options {
  book: cli.File?,      // keep the season in this text file
  color: When = :auto,  // whether to color the lines
  seed: Int?,           // repeat the same luck
}

type When = auto | on | off

Options is cli.Cli { color as "--color" }

fn find_display(color: When) -> Display {
  has_color = match color {
    :auto => terminal.palette(:output) is :ansi16 | :ansi256 | :true_color
    :on => true
    :off => false
  }

  if Terminal.size(:output) is :ok(columns, _) and columns > 0 {
    return Display { has_color, columns }
  }

  Display { has_color }
}

fn print_reply(lines: [Text]) {
  if lines.is_empty() { return }
  for line in lines { Console.print(line) }
  Console.print("")
}

fn converse(take conversation: Session, take file: BookFile?, color: When) {
  var input = io.stdin()
  print_reply(conversation.welcome())
  while not conversation.is_over {
    line = input.read_line() else return
    conversation.show_on(find_display(color))  // The window may have been resized.
    print_reply(
      if edit file is some(kept) {
        kept.respond(edit conversation, line)
      } else {
        conversation.respond(line)
      }
    )
  }
}

fn run(options: Options) {
  screen = find_display(options.color)
  seed = options.seed else Random.below(Int.max_value())
  named = options.book else return converse(Session(screen, seed), none, options.color)
  file = BookFile.open(named.path())
  converse(Session.from_book(screen, seed, file.book()), file, options.color)
}

fn main() -> u8 {
  options = cli.read<Options>(program) catch e { return cli.report(e) }
  run(options) catch e {
    reason = match e {
      io.Error(error) => error.unquoted()
      book.BadLine(bad) => "line {bad.number} of the book: {bad.reason}"
    }

    return io.report(2, system.unquoted_line("{program}: {reason}"))
  }

  0
}
