// Runs the real main on a simulated machine.
import server/scenarios { run_command }
import ../main

pub fn with_tool(scene: fn()) { scenarios.run(main.main, autostart: false, scene) }

// Runs a whole session, and returns what it printed after the three lines of its greeting. Replies
// end with a blank line.
pub fn run_with_book(lines: [Str], path: Str = "term.txt") -> List<Text> {
  run = run_command("--book {path} --seed 1", input: lines.join("\n"))
  expect run.exit_code == 0 and run.stderr == ""
  run.stdout.lines()[3..].join("\n").trim_end().split_text("\n\n").map(reply => "{reply}")
}
