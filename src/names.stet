// Reading, comparing and listing the names that people type.
import unicode

// What the friend is called until named.
pub const unnamed = "Somebody"

pub type BadName { name: Text }

pub fn BadName.message(self) -> Text { "\"{@name}\" is not a name. A name starts with a letter." }

// Spellings with the same key, such as "ada" and "Ada", are the same player.
pub fn key(name: Str) -> Text { unicode.name_key(name) }

pub fn are_same(first: Str, second: Str) -> Bool { key(first) == key(second) }

pub fn has(listed: [Text], name: Str) -> Bool {
  wanted = key(name)
  listed.any(other => key(other) == wanted)
}

pub fn starts_with_letter(word: Str) -> Bool {
  word.char_list().first() is some(first) and unicode.is_letter(first)
}

// Reads one name, which may have several words.
pub fn parse(text: Str) -> Text {
  name = unicode.words(text).join(" ")
  if not starts_with_letter(name) { fail BadName { name } }
  name
}

// "v" isn't one, since it may be an initial.
fn is_joining_word(word: Str) -> Bool { word.lower_ascii() is "," | "and" | "&" | "vs" }

// Where spaces separate names, each new word is a name. Where commas do, "Big Sam" is one name.
pub type Separator = spaces | commas

pub fn separator_of(line: Str) -> Separator {
  if line.has(',') { :commas } else { :spaces }
}

// Each of `whole_names` is read as one name, even where spaces separate the others.
pub fn parse_list(text: Str, separator: Separator, whole_names: [Text] = []) -> List<Text> {
  spaced = text.replace(",", " , ")
  words = unicode.words(spaced)
  var found = List<Text>()
  for run in words.split_where(word => is_joining_word(word)) {
    var at = 0
    while at < run.size {
      end = if separator == :commas {
        run.size
      } else {
        at + first_name_size(run[at..], whole_names)
      }

      found.push(parse(run[at..end].join(" ")))
      at = end
    }
  }

  found
}

// Whether a list that has this in it would read it as a single name.
pub fn is_one_name(name: Str) -> Bool { parse_list(name, :commas) == [name] }

// The number of words in the longest of `whole_names` that these words start with, or else 1.
fn first_name_size(words: [Str], whole_names: [Text]) -> Int {
  var longest = 1
  for name in whole_names {
    size = name.count(" ") + 1
    if longest < size <= words.size and are_same(words[..size].join(" "), name) { longest = size }
  }

  longest
}

// Lists items as a sentence would: "Ada, Ben and Cy".
pub fn listed(items: [Text]) -> Text {
  if items.size < 2 { return items.join("") }
  "{items[..items.size - 1].join(", ")} and {items[items.size - 1]}"
}

expect parse_list("Ada Ben and Cy", :spaces) == ["Ada", "Ben", "Cy"]
expect parse_list("Big  Sam,Ada, and Zoë", :commas) == ["Big Sam", "Ada", "Zoë"]
expect parse_list("big sam Big Ada", :spaces, ["Big Sam"]) == ["big sam", "Big", "Ada"]
expect parse_list("Ada 7", :spaces) fails BadName { name: "7" }
expect are_same("ZOË", "zoe\u{308}")
expect listed(["Ada"]) == "Ada"
expect listed(["Ada", "Ben", "Cy"]) == "Ada, Ben and Cy"
