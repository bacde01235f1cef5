// The commands that show the season, and change nothing.
part of session

const recent_matches = 5

fn Session.draw_map(self) -> List<Text> {
  network = @network()
  plan = if @picking is some(game) { game.plan(network, 0) } else { maps.whole_season(network) }
  var reply = diagram.draw(plan, @screen)
  reply.extend(["", maps.legend, rankings.describe_friend(network)])
  if network.has_friend() and @book().friend_name == unnamed {
    reply.push("Who is it? Name them, like this: name Mr Nobody")
  }

  if @picking is none {
    reply.push("Change here for: rankings, route NAME NAME, news, draft")
  }

  reply
}

fn Session.draw_route(self, typed: Str) -> List<Text> {
  network = @network()
  (first, second) = routes.parse(network, typed)
  routes.draw(network, first, second, @screen)
}

fn Session.announce(self, typed: Str?) -> List<Text> {
  count = @book().reports.size
  (first, end) = match typed {
    none => (max(count - recent_matches, 0), count)
    some(word) if word.equals_no_case_ascii("all") => (0, count)
    some(number) => {
      at = @find_match(number)
      (at, at + 1)
    }
  }

  news.announce(@network(), first, end, @screen)
}

fn Session.list_matches(self) -> List<Text> {
  @need_matches()
  List.filled_by(@book().reports.size, at => "Match {at + 1}: {@book().reports[at].summary()}")
}
