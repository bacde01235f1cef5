type Step = add_match | play_fixture | set_fixture | cancel | name | remove | start_over | undo

// The plain way to undo is to keep a copy of the whole book from before each change.
test "after any changes, each undo gives back the book from before the latest" (steps: List<Step>) {
  var history = History(Book {}), earlier = List<Book>()
  for at, step in steps {
    before = copy history.book
    report = reports.parse("Ada {at}-0 Ben")
    match step {
      :add_match => history.add_match(report)
      :play_fixture => history.play_fixture(report)
      :set_fixture => history.set_fixture(fixtures.parse("Ada vs Kid{at}"))
      :cancel => history.set_fixture(none)
      :name => history.name_friend("Boo{at}")
      :remove if before.reports.is_empty() => continue
      :remove => _ = history.remove_match(at % before.reports.size)
      :start_over => history.start_over([report])
      :undo => {
        expect (history.undo() is none) == earlier.is_empty()
        expect history.book == (earlier.pop() else before)
      }
    }

    if step != :undo { earlier.push(before) }
    expect history.change_count() == earlier.size
  }
}
