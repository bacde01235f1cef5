// The commands that record a result.
part of session

// After the first match, the reply has a second line just when the result adds a child.
spec fn tells_of_newcomers(reply: [Text], before: [Report], after: [Report]) -> Bool {
  after.last() is some(added)
    and (reply.size == 2)
      == (not before.is_empty()
        and any name in added.home + added.away { not newcomers.is_known(name, before) })
}

fn Session.record(edit self, line: Str) -> List<Text> {
  claim if succeeds {
    tells_of_newcomers(result, (old self).book().reports, @book().reports)
  }

  // The result as it was read becomes the next match, and the friend is never in it.
  claim if succeeds {
    any reports.parse(_, _) returned added {
      @book().reports == (old self).book().reports + [added]
        and every name in added.home + added.away {
          names.key(name) != names.key(@book().friend_name)
        }
    }
  }

  @need_no_picking()
  report = reports.parse(line, @book().names_with_spaces())
  reply = @admit(report)
  @history.add_match(report)
  reply
}

fn Session.score(edit self, typed: Str) -> List<Text> {
  claim if succeeds {
    tells_of_newcomers(result, (old self).book().reports, @book().reports)
  }

  // The fixture becomes the next match, and the friend is never in it.
  claim if succeeds {
    (old self).book().fixture is some(fixture)
      and @book().fixture is none
      and @book().reports.last() is some(added)
      and @book().reports == (old self).book().reports + [added]
      and added.home.all(name => fixture.home.has(name))
      and added.away.all(name => fixture.away.has(name))
      and every name in added.home + added.away {
        names.key(name) != names.key(@book().friend_name)
      }
  }

  @need_no_picking()
  report = @need_fixture().scored(typed, @book().names_with_spaces())
  reply = @admit(report)
  @history.play_fixture(report)
  reply
}

// Refuses a result that can't be the next match, or else returns the reply to it.
fn Session.admit(self, report: Report) -> List<Text> {
  claim if succeeds {
    tells_of_newcomers(result, @book().reports, @book().reports + [report])
  }

  claim if succeeds {
    every name in report.home + report.away { names.key(name) != names.key(@book().friend_name) }
  }

  if report.has_player(@book().friend_name) {
    fail Refusal {
      message: "{@book().friend_name} is imaginary. List only the children you could see.",
    }
  }

  unknown = newcomers.among(report.players(), @book().reports)
  if newcomers.first_run_together(unknown, @book().reports) is some(name) {
    fail Refusal { message: newcomers.missed_comma(name) }
  }

  number = @book().reports.size + 1
  var reply: List<Text> = ["Match {number}: {report.summary()}"]
  if number > 1 and not unknown.is_empty() { reply.push(newcomers.announce(unknown)) }
  reply
}
