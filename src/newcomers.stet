// Looks at the new names in a result, since a slip in typing one makes a child who doesn't exist.
import unicode
import ./league { League }
import ./names
import ./reports { Report }

// A child is known while they are in a match on record.
pub spec fn is_known(name: Str, on_record: [Report]) -> Bool {
  any report in on_record { is_in(name, report) }
}

spec fn is_in(name: Str, report: Report) -> Bool {
  any child in report.home + report.away { names.key(child) == names.key(name) }
}

pub fn is_new(name: Str, on_record: [Report]) -> Bool {
  claim result == not is_known(name, on_record)

  not on_record.any(report => report.has_player(name))
}

// The names that are new, in the order that they were typed. Every result needs this, so it looks
// for all of them in one pass, which is quicker than asking `is_new` about each.
pub fn among(typed: [Text], on_record: [Report]) -> List<Text> {
  claim every name: Text {
    result.has(name) == (typed.has(name) and not is_known(name, on_record))
  }

  // Most children played lately, so this seldom has to look far back.
  var unknown = copy typed
  for at, report in reverse on_record {
    invariant every name: Text {
      unknown.has(name) == (typed.has(name) and not is_known(name, on_record[at..]))
    }

    if unknown.is_empty() { break }
    played = report.players().map(child => names.key(child))
    unknown.retain(name => not played.has(names.key(name)))
  }

  unknown
}

// The first of these new names that is just other known children with the commas left out.
pub fn first_run_together(unknown: [Text], on_record: [Report]) -> Text? {
  if not unknown.any(name => name.has(' ')) { return none }
  played = League(on_record)  // This has an index, for looking up many runs of words.
  unknown.first_where(name => is_run_of_children(name, played))
}

// Taking the longest name each time won't do, since "Mary Jane Li" may be Mary and Jane Li even
// though there is a Mary Jane. So this keeps every place where a run of names can end.
fn is_run_of_children(name: Str, played: League) -> Bool {
  words = unicode.words(name)
  var word_counts = Set.of(played.children.map(child => child.count(" ") + 1))
  word_counts.retain(count => count < words.size)  // A name isn't a run of just itself.
  var ends = Set.of([0])
  for start in 0..words.size {
    if not ends.has(start) { continue }
    for count in word_counts {
      end = start + count
      if end <= words.size and played.find(words[start..end].join(" ")) is not none {
        ends.add(end)
      }
    }
  }

  ends.has(words.size)
}

pub fn missed_comma(name: Str) -> Text {
  "\"{name}\" sounds like more than one child. Put commas between them."
}

pub fn announce(unknown: [Text]) -> Text {
  quoted = unknown.map(name => "\"{name}\"")
  "New to the map: {quoted.join(", ")}. If that is a slip, type \"undo\"."
}

test "a run of names is found however they overlap, but no word may serve twice" {
  played = League([reports.parse("Mary Jane, Mary 1-0 Jane Li, Sam Mary")])
  expect is_run_of_children("mary jane li", played)
  expect not is_run_of_children("Sam Mary Jane", played)
}
