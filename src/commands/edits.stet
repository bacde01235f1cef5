// The other commands that change the matches or the names, and `undo`.
part of session

fn Session.make_up_season(edit self, typed: Str?) -> List<Text> {
  // Drawing the map comes after the change, but it can't be refused, since a season has matches.
  claim if fails { identical(self, old self) }

  @need_no_picking()
  if @has_book and not @book().reports.is_empty() {
    fail Refusal {
      message: "A made-up season would replace the book. To try one, start without --book.",
    }
  }

  number = match typed {
    some(digits) => digits.to_int()
      else fail Refusal { message: "Type \"season\" or \"season 7\"." }
    none => 1 + @next_seed() % 9999
  }

  made_up = season.make_up(number, @book().friend_name)
  had_matches = not @book().reports.is_empty()
  @history.start_over(made_up.reports)
  var reply: List<Text> = [
    "Season {number}: {@book().reports.size} lunchtimes. "
      + "The three smallest are {names.listed(made_up.smallest)}.",
  ]
  reply.append(@draw_map())
  if had_matches {
    reply.push("This season replaced your matches. Type \"undo\" to have them back.")
  }

  reply
}

fn Session.name_friend(edit self, typed: Str?) -> List<Text> {
  words = typed else fail Refusal { message: "Give a name, like this: name Mr Nobody" }
  name = names.parse(words)
  if not names.is_one_name(name) {
    fail Refusal { message: "That sounds like a list. Give one name, like this: name Mr Nobody" }
  }

  if not newcomers.is_new(name, @book().reports) {
    fail Refusal { message: "{name} is a real child. Choose another name." }
  }

  @history.name_friend(name)
  ["The dotted line is now the {name} line. Please do not sit on {name}."]
}

fn Session.remove(edit self, number: Str) -> List<Text> {
  @need_no_picking()
  at = @find_match(number)
  ["Struck out: {@history.remove_match(at).summary()}"]
}

fn Session.rename(edit self, typed: Str) -> List<Text> {
  claim if succeeds {
    any renames.parse(_, _) returned asked { renames.is_renamed(asked, (old self).book(), @book()) }
  }

  @need_no_picking()
  in_fixture = @book().fixture?.players() else []
  rename = renames.parse(typed, @book().names_with_spaces() + in_fixture)
  renamed = rename.applied_to(@book())
  reply = rename.announce(@book(), renamed)
  @history.rewrite(renamed)
  reply
}

fn Session.clear(edit self) -> List<Text> {
  // The reply has a second line, for the warning, just when a book loses matches.
  claim if succeeds {
    (result.size == 2) == (old @has_book and @book().reports != (old self).book().reports)
  }

  @need_no_picking()
  if @book().fixture is none { @need_matches() }
  var reply: List<Text> = ["All lines are closed. Type \"undo\" to reopen them."]
  if @has_book and not @book().reports.is_empty() {
    reply.push("This clears the book too. Once you quit, its matches are gone for good.")
  }

  @history.start_over([])
  reply
}

fn Session.undo(edit self) -> List<Text> {
  @need_no_picking()
  match @history.undo() {
    none => fail Refusal { message: "There is nothing to undo." }
    some(:friend_name) => ["Undone. The friend is {@book().friend_name} again."]
    some(:matches_or_fixture) => ["Undone. {@match_count()} on record."]
  }
}

// One `undo` is accepted after any rename, and gives back all that there was. Nothing calls this.
pub fn undo_takes_back_a_rename(before: Session, typed: Str) -> Bool {
  claim result

  var after = copy before
  _ = after.rename(typed) catch _ { return true }
  _ = after.undo() catch _ { return false }
  after.history == before.history
}
