// Runs the real main with a book, on a simulated machine.
import server/scenarios {
  HostProcess, becomes_true, check_all_or_nothing, main_host, read_file, run_command, start_command,
  write_file,
}
import sim
import ./helpers/machine { run_with_book, with_tool }

const not_written = "The book could not be written. Nothing has changed."
const changed_elsewhere = "The book was changed elsewhere. Quit and open it again."
const no_fixture = `No fixture. Type "draft" to pick sides.`
const no_season = "A made-up season would replace the book. To try one, start without --book."
const all_closed = `All lines are closed. Type "undo" to reopen them.`
const gone_for_good = "This clears the book too. Once you quit, its matches are gone for good."

test "a season is kept from one lunchtime to the next" with scenarios {
  with_tool(() => {
    _ = run_with_book([
      "Ada, Ben 0-6 Cy, Dev",
      "Ada Ben 0-5 Cy Dev",
      "Ada, Bne 4-1 Cy, Dev",
      "undo",
      "Ada, Ben 4-1 Cy, Dev",
      "name Mr Nobody",
    ])

    picking = run_with_book(["undo", "season 7", "fixture", "draft", "Mr Nobody", "Dev", "Ben"])
    expect picking[..4]
      == ["Book: 3 matches on record.", "There is nothing to undo.", no_season, no_fixture]
    expect picking[picking.size - 1].lines()[2..] == [
      "You 1-1 Captain. A draw.",
      "Fixture: Dev, Ben vs Cy, Ada",
      "Type the real score when you have it, yours first: score 3-1",
    ]

    scoring = "score 2-1|score 2-1|undo|fixture|clear|fixture|undo|remove 1|score 0:3 without ben"
    expect run_with_book(scoring.split('|').list()) == [
      "Book: 3 matches on record.\nFixture: Dev, Ben vs Cy, Ada",
      "Match 4: Dev, Ben 2-1 Cy, Ada",
      no_fixture,
      "Undone. 3 matches on record.",
      "Fixture: Dev, Ben vs Cy, Ada",
      "{all_closed}\n{gone_for_good}",
      no_fixture,
      "Undone. 3 matches on record.",
      "Struck out: Ada, Ben 0-6 Cy, Dev",
      "Match 3: Dev 0-3 Cy, Ada",
    ]

    expect run_with_book(["matches", "Ada, Mr Nobody 1-0 Cy"]) == [
      "Book: 3 matches on record.",
      "Match 1: Ada, Ben 0-5 Cy, Dev\nMatch 2: Ada, Ben 4-1 Cy, Dev\nMatch 3: Dev 0-3 Cy, Ada",
      "Mr Nobody is imaginary. List only the children you could see.",
    ]
  })
}

const by_hand = "match Mary, Jane 2-2 Add\r\n\r\nfixture Mary Jane, Big Sam vs Mary, Zed\r\n"
  + "match Mary Jane 1-0 Big Sam\r\nfriend Boo"

test "a book that was written by hand opens, and its fixture can be scored" with scenarios {
  with_tool(() => {
    write_file("term.txt", by_hand)
    expect run_with_book([
      "matches",
      "score",
      "score 3-1 Jane",
      "score 3-1 without Mary, jane, Eli",
      "score 3-1 without Mary, Zed",
      "score 3 - 1 without Big Sam",
    ])
      == [
        "Book: 2 matches on record.\nFixture: Mary Jane, Big Sam vs Mary, Zed",
        "Match 1: Mary, Jane 2-2 Add\nMatch 2: Mary Jane 1-0 Big Sam",
        "Give the score, yours first, like this: score 3-1",
        "Give the score, yours first, like this: score 3-1",
        "jane is not in the fixture.",
        "Each side needs a player, like this: Ada, Ben 3-1 Cy, Dev",
        "Match 3: Mary Jane 3-1 Mary, Zed\nNew to the map: \"Zed\". If that is a slip, type \"undo\".",
      ]
  })
}

test "a rename is saved, and so is taking one back" with scenarios {
  with_tool(() => {
    write_file(
      "term.txt",
      "friend Boo\nmatch Ada, ben 3-1 Cy, Sam\nmatch Ada 2-2 Ben, Cy\n"
        + "match sam, ben 0-1 Cy, Ada\nfixture Ada, Cy vs Sam, ben\n",
    )
    expect run_with_book(["rename SAM, Big Sam", "rename BEN Ben", "rename Cy, Cyril", "undo"]) == [
      "Book: 3 matches on record.\nFixture: Ada, Cy vs Sam, ben",
      "SAM is now Big Sam, in 2 matches.\nFixture: Ada, Cy vs Big Sam, ben",
      "BEN is now Ben, in 3 matches.\nFixture: Ada, Cy vs Big Sam, Ben",
      "Cy is now Cyril, in 3 matches.\nFixture: Ada, Cyril vs Big Sam, Ben",
      "Undone. 3 matches on record.",
    ]
    expect run_with_book(["matches", "rename Big Sam Samuel", "score 2-0"]) == [
      "Book: 3 matches on record.\nFixture: Ada, Cy vs Big Sam, Ben",
      "Match 1: Ada, Ben 3-1 Cy, Big Sam\nMatch 2: Ada 2-2 Ben, Cy\n"
        + "Match 3: Big Sam, Ben 0-1 Cy, Ada",
      "Big Sam is now Samuel, in 2 matches.\nFixture: Ada, Cy vs Samuel, Ben",
      "Match 4: Ada, Cy 2-0 Samuel, Ben",
    ]
  })
}

test "only a change writes the book" with scenarios {
  with_tool(() => {
    lines = "matches|map|fixture|help|season|undo|remove 9|nonsense|draft|Mary|cancel|draft|quit"
    _ = run_with_book(lines.split('|').filter(line => line != "season"))
    expect read_file("term.txt") is none
    write_file("term.txt", by_hand)
    _ = run_with_book(lines.split('|').list())
    expect read_file("term.txt") == by_hand
    expect run_with_book(["Jane"])[1].starts_with("No such service.")  // The draft is forgotten.
  })
}

test "a change that alters nothing still makes the book" with scenarios {
  with_tool(() => {
    expect run_with_book(["name Somebody"])[0] == "Book: 0 matches on record."
    expect read_file("term.txt") == ""
  })
}

test "a made-up season is saved in a book that has been cleared" with scenarios {
  with_tool(() => {
    _ = run_with_book(["Ada 1-0 Ben"])
    expect run_with_book(["clear", "season 7"])[0] == "Book: 1 match on record."
    expect run_with_book([]) == ["Book: 15 matches on record."]
  })
}

test "season doesn't advise clearing the book, and clear says what it costs" with scenarios {
  with_tool(() => {
    write_file("term.txt", "match Ada, Ben 3-1 Cy, Dev\nfixture Ada, Cy vs Ben, Dev\n")
    expect run_with_book(["season", "clear", "undo", "remove 1", "clear"]) == [
      "Book: 1 match on record.\nFixture: Ada, Cy vs Ben, Dev",
      no_season,
      "{all_closed}\n{gone_for_good}",
      "Undone. 1 match on record.",
      "Struck out: Ada, Ben 3-1 Cy, Dev",
      all_closed,
    ]
  })
}

test "a bad line stops the program before the welcome, and the book is untouched" with scenarios {
  with_tool(() => {
    text = "match Ada, Ben 3-1 Cy, Dev\n\nmatch Ada, Ben 2-0 Cy, ada\n"
    write_file("term.txt", text)
    run = run_command("--book term.txt", input: "Ada 1-0 Ben\n")
    expect run.exit_code == 2 and run.stdout == "" and read_file("term.txt") == text
    expect run.stderr
      == "invisible-line: line 3 of the book: ada is listed twice. One place each, please.\n"
  })
}

test "a match after a bare CR is on record, and outlasts a new name for the friend" with scenarios {
  with_tool(() => {
    write_file("term.txt", "friend Mr Nobody\rmatch Ada 1-0 Ben\r")
    expect run_with_book(["name Boo"])[0] == "Book: 1 match on record."
    expect read_file("term.txt") == "friend Boo\nmatch Ada 1-0 Ben\n"
  })
}

test "a book with bare CRs among its line endings opens, and is saved with LF" with scenarios {
  with_tool(() => {
    write_file(
      "term.txt",
      "friend Mr Nobody\rmatch Ada 1-0 Ben\r\nmatch Ada, Cy 2-2 Ben, Dev\rfixture Ada vs Cy\n\r",
    )
    expect run_with_book(["matches", "name Boo"]) == [
      "Book: 2 matches on record.\nFixture: Ada vs Cy",
      "Match 1: Ada 1-0 Ben\nMatch 2: Ada, Cy 2-2 Ben, Dev",
      "The dotted line is now the Boo line. Please do not sit on Boo.",
    ]
    expect read_file("term.txt")
      == "friend Boo\nmatch Ada 1-0 Ben\nmatch Ada, Cy 2-2 Ben, Dev\nfixture Ada vs Cy\n"
  })
}

test "a bare CR counts in a bad line's number, and another line break spoils one" with scenarios {
  (text, number) = each(
    ("friend Boo\r\n\rmatch Ada 1-0 Ben\rmatch Cy 2-0 cy\n", 4),
    ("match Cy 2-0 Dev\nfriend Mr Nobody\u{2028}match Ada 1-0 Ben\n", 2),
  )
  with_tool(() => {
    write_file("term.txt", text)
    run = run_command("--book term.txt", input: "name Boo\n")
    expect run.exit_code == 2 and run.stdout == "" and read_file("term.txt") == text
    expect run.stderr.contains("line {number} of the book")
  })
}

test "a book that can't be read isn't taken for an empty one" with scenarios {
  with_tool(() => {
    write_file("term/autumn.txt", by_hand)
    run = run_command("--book term", input: "Ada 1-0 Ben\n")
    expect run.exit_code == 2 and run.stdout == "" and run.stderr.contains("folder")
  })
}

test "no folder is made for a book" with scenarios {
  with_tool(() => {
    expect run_with_book(["Ada 1-0 Ben", "matches", "undo"], "nowhere/term.txt") == [
      "Book: 0 matches on record.",
      not_written,
      `No matches yet. Type "season", or a result: Ada, Ben 3-1 Cy, Dev`,
      "There is nothing to undo.",
    ]
  })
}

fn open_window() -> HostProcess {
  window = start_command("--book term.txt --seed 1 --color off", has_terminal: true)
  expect becomes_true(1s, () => window.stdout().contains("on record."))
  window
}

// Types one line, and returns all that is printed for it.
fn ask(window: HostProcess, line: Str) -> Text {
  start = window.stdout().size
  window.type_text("{line}\r")
  expect becomes_true(1s, () => window.stdout()[start..].replace("\r", "").ends_with("\n\n"))
  window.stdout()[start..].replace("\r", "").trim_prefix("{line}\n").trim_end()
}

fn fill_disk(is_full: Bool) {
  main_host().edit_disk(disk => {
    disk.free_bytes = if is_full { 0 } else { 1_000_000 }
  })
}

const small_book = "match Ada 1-0 Ben\nfixture Ada vs Ben\n"

// Each kind of change, after the lines that lead up to it.
fn each_change() -> (Str, Str) {
  each(
    ("name Boo", "Ada 2-2 Cy"),
    ("name Boo", "name Mr Nobody"),
    ("name Boo", "score 3-1"),
    ("name Boo", "cancel"),
    ("name Boo", "remove 1"),
    ("name Boo", "rename Ada, Ida"),
    ("rename Ada, Ida", "undo"),
    ("name Boo", "clear"),
    ("name Boo", "undo"),
    ("clear", "season"),
    ("draft", "Ben"),
  )
}

test "after a full disk refuses a change, all goes on as if it had never been typed"
    with scenarios {
  (setup, change) = each_change()
  endings = [false, true].map(is_refused_first => {
    var seen = List<Text?>()
    with_tool(() => {
      write_file("term.txt", small_book)
      window = open_window()
      _ = ask(window, setup)
      before = read_file("term.txt")
      if is_refused_first {
        fill_disk(true)
        expect ask(window, change) == not_written and read_file("term.txt") == before
        fill_disk(false)
      }

      for line in [change, "matches", "fixture", "undo", "undo", "undo"] {
        seen.push(ask(window, line))
        seen.push(read_file("term.txt"))
      }

      expect seen[1] != before
    })

    seen
  })

  expect endings[0] == endings[1]
}

test "no change overwrites an edit" with scenarios {
  (setup, change) = each_change()
  with_tool(() => {
    write_file("term.txt", small_book)
    window = open_window()
    _ = ask(window, setup)
    edited = (read_file("term.txt") else panic("there is a book")) + "\n"
    write_file("term.txt", edited)
    for _ in 0..2 { expect ask(window, change) == changed_elsewhere }
    expect read_file("term.txt") == edited
  })
}

test "a book that has been deleted isn't made again" with scenarios {
  with_tool(() => {
    write_file("term.txt", small_book)
    window = open_window()
    main_host().edit_disk(disk => disk.files.retain((path, _) => not path.ends_with("term.txt")))
    expect ask(window, "clear") == changed_elsewhere and read_file("term.txt") is none
  })
}

test "the second window to make a change is refused, and can still look" with scenarios {
  with_tool(() => {
    first = open_window()
    second = open_window()
    expect ask(first, "Ada 1-0 Ben") == "Match 1: Ada 1-0 Ben"
    expect ask(second, each("Cy 1-0 Dev", "Ada 1-0 Ben")) == changed_elsewhere
    expect ask(second, "matches").starts_with("No matches yet.")
    expect ask(first, "Ada 2-0 Ben") == "Match 2: Ada 2-0 Ben"
  })
}

test "when two windows save at once, the book has just the results that were accepted"
    with scenarios {
  with_tool(() => {
    if each(false, true) { write_file("term.txt", small_book) }
    operation = each(1..=40)
    (first, second) = sim.pause_at_file_operation(
      operation,
      1s,
      () => run_with_book(["Ada 7-0 Ben"])[1],
      _ => run_with_book(["Ada 8-0 Ben"])[1],
    )

    if operation == 40 { expect second is none }  // So no operation was left out.
    saved = read_file("term.txt") else panic("one of them saved")
    for (reply, score) in [(first, "7-0"), (second else changed_elsewhere, "8-0")] {
      expect reply.contains(score) == saved.contains(score)
      expect reply.contains(score) or reply == changed_elsewhere
    }
  })
}

test "whichever step of a save fails, the reply says whether the book changed" with scenarios {
  with_tool(() => {
    if each(false, true) { write_file("term.txt", small_book) }
    before = read_file("term.txt")
    window = open_window()
    step = each(0..20)
    main_host().edit_disk(disk => { disk.failing_changes = [step] })
    reply = ask(window, "name Boo")
    if reply == not_written {
      expect read_file("term.txt") == before and step < 19
    } else {
      expect reply.contains("the Boo line")
      expect read_file("term.txt") == "friend Boo\n" + (before else "")
    }

    // Its own failed save is never mistaken for somebody else's edit.
    main_host().edit_disk(disk => { disk.failing_changes = [] })
    expect ask(window, "name Pip").contains("the Pip line")
  })
}

// A failing disk has its own test above, since a refused change still ends with exit status 0.
test "a kill or a power cut leaves the book whole" with scenarios {
  with_tool(() => {
    if each(false, true) { write_file("term.txt", small_book) }
    check_all_or_nothing("--book term.txt", input: "name Boo\n", except: [:error])
  })
}
