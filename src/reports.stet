// A match as somebody reports it: "Ada, Ben 3-1 Cy, Dev".
import unicode
import ./names

pub type Goals = u32

pub data Report { home: List<Text>, home_goals: Goals, away_goals: Goals, away: List<Text> }

pub type Problem = bad_score | too_many_goals | empty_side | listed_twice(Text)

pub fn Problem.message(self) -> Text {
  match self {
    :bad_score => "Put the score between the sides, like this: Ada, Ben 3-1 Cy, Dev"
    :too_many_goals => "That is more goals than can be counted."
    :empty_side => "Each side needs a player, like this: Ada, Ben 3-1 Cy, Dev"
    :listed_twice(name) => "{name} is listed twice. One place each, please."
  }
}

pub fn Report.players(self) -> List<Text> { @home + @away }

pub fn Report.has_player(self, name: Str) -> Bool {
  names.has(@home, name) or names.has(@away, name)
}

pub fn Report.summary(self) -> Text {
  "{@home.join(", ")} {@home_goals}-{@away_goals} {@away.join(", ")}"
}

// A summary that reads back as the same report, whatever the names, if commas separate them.
pub fn Report.exact_summary(self) -> Text {
  away = exact_side(@away)

  // Or else a name's "v" would be skipped.
  versus = if away.cut(' ').0 == "v" { "vs " } else { "" }
  "{exact_side(@home)} {@home_goals}-{@away_goals} {versus}{away}"
}

// A name such as "Agent 47" needs a comma after it, to keep it out of the score.
fn exact_side(side: [Text]) -> Text {
  listed = side.join(", ")
  if listed.cut_last(' ').1 is some(word) and is_part_of_score(word) { "{listed}," } else { listed }
}

// A score may be spread over several words, as "3 - 1" is.
pub fn is_part_of_score(word: Str) -> Bool {
  word.char_list().all(c => c is '0'..='9' | '-' | '–' | ':')
}

fn parse_goals(text: Str) -> Goals {
  digits = text.trim()
  if digits.is_empty() or not digits.bytes.all(byte => byte.is_digit()) { fail Problem.bad_score }
  number = digits.to_int() else fail Problem.too_many_goals
  Goals.of(number) else fail Problem.too_many_goals
}

pub fn parse_score(text: Str) -> (Goals, Goals) {
  score = text.replace("–", "-").replace(":", "-")
  (home, some(away)) = score.cut('-') else fail Problem.bad_score
  (parse_goals(home), parse_goals(away))
}

// Whether the line is an attempt at a report, even a faulty one.
pub fn has_score(line: Str) -> Bool { unicode.words(line).any(word => is_part_of_score(word)) }

pub fn parse(line: Str, whole_names: [Text] = []) -> Report {
  parse_separated(line, names.separator_of(line), whole_names)
}

pub fn parse_separated(line: Str, separator: names.Separator, whole_names: [Text] = []) -> Report {
  words = unicode.words(line)
  start = words.find_where(word => is_part_of_score(word)) else fail Problem.bad_score
  var end = start
  while end < words.size and is_part_of_score(words[end]) { end += 1 }
  if words[end..].any(word => is_part_of_score(word)) { fail Problem.bad_score }
  (home_goals, away_goals) = parse_score(words[start..end].join(" "))
  if words.get(end) == "v" { end += 1 }  // As in "Ada 3-1 v Ben". A capital V is an initial.

  home = names.parse_list(words[..start].join(" "), separator, whole_names)
  away = names.parse_list(words[end..].join(" "), separator, whole_names)
  check_sides(home, away)
  Report { home, home_goals, away_goals, away }
}

pub fn check_sides(home: [Text], away: [Text]) {
  if home.is_empty() or away.is_empty() { fail Problem.empty_side }
  check_listed_once(home + away)
}

pub fn check_listed_once(listed: [Text]) {
  var seen = Set<Text>()
  for name in listed {
    if not seen.add(names.key(name)) { fail Problem.listed_twice(name) }
  }
}
