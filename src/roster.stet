// Reads the roster, which lists each interpreter on a line: a name, and then their languages.

// The language of the hospital's staff, and so one end of every call.
pub const thai = "th"

pub data Entry { name: Text, languages: List<Text> }

pub table Problem   | message: Str {
  unprintable       | "the line has a control character"
  too_few_languages | "expected a name and at least two languages"
  repeated_language | "a language is listed twice"
  repeated_name     | "this name is already on the roster"
}

pub type Invalid = line(number: Int, problem: Problem) | nobody_speaks_thai

pub fn Invalid.message(self) -> Text {
  match self {
    :line(number, problem) => "line {number}: {problem.message}"
    :nobody_speaks_thai => "nobody speaks Thai, which is written {thai}"
  }
}

// Languages are compared in this form, so that "EN" and "en" are the same one.
pub fn language_from(word: Str) -> Text { word.lower_ascii() }

// Names and languages are repeated on terminals and in the log, so they have to be safe there.
pub fn is_printable(word: Str) -> Bool { word.chars.all(char => not char.is_unsafe_to_print()) }

fn parse_entry(line: Str) -> Entry {
  words = line.words().list()
  if not words.all(word => is_printable(word)) { fail Problem.unprintable }
  if words.size < 3 { fail Problem.too_few_languages }

  languages = words[1..].map(word => language_from(word))
  if Set.of(languages).size < languages.size { fail Problem.repeated_language }
  Entry { name: words[0], languages }
}

// A # begins a comment, which runs to the end of its line.
pub fn parse(text: Str) -> List<Entry> {
  var entries = List<Entry>(), names = Set<Text>()
  for index, line in text.trim_prefix("\u{feff}").lines() {
    (content, _) = line.cut('#')
    if content.is_blank() { continue }

    entry = parse_entry(content) catch problem { fail Invalid.line(index + 1, problem) }
    if not names.add(entry.name) { fail Invalid.line(index + 1, :repeated_name) }
    entries.push(entry)
  }

  if not entries.any(entry => entry.languages.has(thai)) { fail Invalid.nobody_speaks_thai }
  entries
}
