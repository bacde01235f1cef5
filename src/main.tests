// These tests run the real main on a simulated machine.
import server/scenarios { HostProcess, becomes_true, run_command, start_command }
import ./helpers/machine { with_tool }
import ./helpers/tracer { trace_all }

test "each line is answered as it arrives, until quit" with scenarios {
  with_tool(() => {
    process = start_command("", has_terminal: true)
    process.type_text("Ada 1-0 Ben\r")
    expect becomes_true(1s, () => process.stdout().contains("Match 1: Ada 1-0 Ben"))
    process.type_text("quit\r")
    expect process.wait_for_exit(1s) == 0
  })
}

test "the session outlasts a mistake, and ends with its input" with scenarios {
  with_tool(() => {
    run = run_command("", input: "nonsense\r\nAda 1-0 Ben")
    expect run.exit_code == 0 and run.stderr == ""
    expect run.stdout.ends_with("Match 1: Ada 1-0 Ben\n\n")
    expect run_command("--nonsense").exit_code == 2
  })
}

test "color is for terminals, unless an option or NO_COLOR says otherwise" with scenarios {
  (arguments, has_terminal, has_color) = each(
    ("", true, true),
    ("", false, false),
    ("NO_COLOR=1", true, false),
    ("--color off", true, false),
    ("--color on", false, true),
  )
  with_tool(() => {
    run = run_command(arguments, input: "Ada 1-0 Ben\nrankings\nquit\n", has_terminal: has_terminal)
    expect run.stdout.contains("\u{1b}[") == has_color
  })
}

test "the map fits the terminal that it starts in, so no row is wrapped" with scenarios {
  columns = each(40, 60)
  with_tool(() => {
    process = start_command("--color off", has_terminal: true)
    process.resize(columns, 24)
    process.type_text("season 7\rquit\r")
    expect process.wait_for_exit(1s) == 0
    printed = process.stdout().lines().map(line => "{line}")
    expect trace_all(printed).size == 10
    expect printed.all(line => not line.starts_with(" ") or line.char_count() <= columns)
  })
}

// Types one line, and returns the reply, which is known to be over once `last_words` is printed.
fn ask(process: HostProcess, line: Str, last_words: Str) -> List<Text> {
  start = process.stdout().size
  process.type_text("{line}\r")
  expect becomes_true(1s, () => process.stdout()[start..].contains(last_words))
  process.stdout()[start..].lines().map(row => "{row}")
}

test "a map that asks for a wider window stops asking once it has one" with scenarios {
  with_tool(() => {
    process = start_command("--color off", has_terminal: true)
    process.resize(30, 24)
    expect ask(process, "season 7", "Change here").has("This map needs a window 36 columns wide.")
    process.resize(100, 24)
    expect not ask(process, "map", "Change here").any(row => row.contains("needs a window"))
  })
}

test "every map fits the window as it is when the line is typed" with scenarios {
  (before, after) = each((120, 40), (40, 120), (80, 60))
  (line, last_words) = each(
    ("map", "is worth"),
    ("route Ada Mo", "running"),
    ("draft", "Your pick"),
    ("Ada", "Your pick"),
  )
  replies = [before, after].map(start => {
    var reply = List<Text>()
    with_tool(() => {
      process = start_command("--color off --seed 1", has_terminal: true)
      process.resize(start, 24)
      _ = ask(process, "season 7\rdraft", "Your pick")
      process.resize(after, 24)
      reply = ask(process, line, last_words)
    })

    reply
  })

  expect replies[0] == replies[1]
  expect replies[0].all(row => not row.starts_with(" ") or row.char_count() <= after)
}
