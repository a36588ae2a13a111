// Which spellings are the same name, and which candidate each name stands for.
import unicode
import ../election { Candidate, Placeholder }
import ./lines { Line }

fn is_double_quote(char: Char) -> Bool { char is '"' | '“' | '”' | '„' | '«' | '»' }

// Spellings have the same key if they differ only in case, spacing, invisible characters or how an
// accent, an apostrophe, a hyphen or a double quotation mark was typed. A direction mark stays in
// the key, since it changes how the rest is shown.
pub fn key_of(name: Str) -> Text {
  var visible = ""
  for char in name.chars {
    if char is '\'' | '\u{2018}' | '\u{2019}' {
      visible.push_char('\u{2bc}')  // the fourth apostrophe, which name_key also spells ŉ with
    } else if char is '\u{2010}'..='\u{2015}' | '\u{2212}' {
      visible.push('-')
    } else if is_double_quote(char) {
      visible.push('"')
    } else if char == '\u{2800}' {
      visible.push(' ')  // the blank braille cell, which Unicode doesn't call a space
    } else if char.is_unsafe_to_print() or not unicode.is_default_ignorable(char) {
      visible.push_char(char)
    }
  }

  // I is the capital of both i and the Turkish ı, and in Turkish the capital of i is İ. So all four
  // have to be one letter. name_key leaves İ as an i with a second dot.
  unicode.name_key(unicode.words(visible).join(" ").replace("ı", "i")).replace("i\u{307}", "i")
}

// Returns the key of a candidate's or a group's name, which has to be fit to print.
pub fn read_key(line: Line, name: Str) -> Text {
  if name.chars.any(char => char.is_unsafe_to_print()) {
    fail line.mistake("a name has a tab or another control character in it")
  }

  key = key_of(name)
  if key.is_empty() { fail line.mistake("a name is invisible") }
  key
}

// A quoted name that a comma has split leaves an odd number of marks in its first part.
fn check_quotes(line: Line, name: Str) {
  marks = name.char_list().count(char => is_double_quote(char))
  if marks % 2 == 1 {
    fail line.mistake(
      "{name} has an unpaired quotation mark. A name can't hold a comma, even in quotes"
    )
  }
}

// Each candidate, by the key of the name.
pub type Roll = Map<Text, Candidate>

pub spec fn is_on(roll: Roll, candidate: Candidate) -> Bool {
  any _, one in roll { one == candidate }
}

pub fn read_roll(line: Line) -> Roll {
  claim if succeeds {
    every _, candidate in result { candidate < line.read_names().size }
  }

  var roll = Roll()
  for candidate, name in line.read_names() {
    key = read_key(line, name)
    check_quotes(line, name)
    if Placeholder.all.any(placeholder => placeholder.words == key) {
      fail line.mistake("\"{name}\" can't be a name, since it's printed where there is none")
    }

    if roll.has(key) { fail line.mistake("\"{name}\" is named twice") }
    roll[key] = candidate
  }

  if roll.is_empty() { fail line.mistake("there are no candidates") }
  roll
}

// Returns the candidates that the line names, in its order.
pub fn read_candidates(line: Line, roll: Roll) -> List<Candidate> {
  claim if succeeds { result.all_distinct(candidate => candidate) }
  claim if succeeds {
    every candidate in result { is_on(roll, candidate) }
  }

  var named = Set<Candidate>()
  for name in line.read_names() {
    candidate = roll.get(key_of(name)) else fail line.mistake("\"{name}\" isn't a candidate")
    if not named.add(candidate) { fail line.mistake("\"{name}\" is named twice") }
  }

  named.keys()
}
