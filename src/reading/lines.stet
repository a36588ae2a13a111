// Splits the clerk's file into lines, and sorts them by what they declare.
import unicode

pub data Mistake { line_number: Int?, message: Text }

// A line is `heading: body`.
pub data Line { number: Int, heading: Str, body: Str }

pub fn Line.mistake(self, take message: Text) -> Mistake {
  Mistake { line_number: @number, message }
}

// A line that names a group.
pub type GroupLine = reservation(Line) | quota(Line)

// The file's lines, by what they declare.
pub data Sections {
  positions: Line? = none,
  candidates: Line? = none,
  withdrawn: Line? = none,
  groups: List<GroupLine> = [],
  fixed: List<Line> = [],
  tiebreak: Line? = none,
  voters: Line? = none,
  ballots: List<Line> = [],
}

// The claims' own reading of the file, which only has to be right for a file that's accepted.
spec fn lines_of(file: [u8]) -> List<List<u8>> {
  (file.strip_prefix("\u{feff}") else file).parts('\n')
}

// What a line has before and after its colon. A blank line or a comment has neither.
spec fn halves_of(bytes: [u8]) -> ([u8], [u8])? {
  if bytes.size > Size.max_items() { return none }  // No real line is that long.
  text = unicode.trim(try bytes.utf8())
  if text.starts_with("#") { return none }
  (heading, body) = text.cut(':')
  (unicode.trim(heading).bytes, unicode.trim(try body).bytes)
}

spec fn voters_cast(bytes: [u8]) -> Int {
  (heading, _) = halves_of(bytes) else return 0
  if heading.get(0) is some('0'..='9') { parsed_int(heading) else 0 } else { 0 }
}

// The voters on all of the file's ballot lines.
pub spec fn voters_in(file: [u8]) -> Int { lines_of(file).sum(bytes => voters_cast(bytes)) }

// What a "voters:" line says, or none for any other line.
spec fn voters_declared(bytes: [u8]) -> [u8]? {
  (heading, body) = try halves_of(bytes)
  if heading.lower_ascii() == "voters".bytes { body } else { none }
}

// No "voters:" line of the file gives any other number.
pub spec fn agrees_with(file: [u8], voters: Int) -> Bool {
  every bytes in lines_of(file) {
    if voters_declared(bytes) is some(number) { parsed_int(number) == voters }
  }
}

// Returns none for a blank line or a comment.
fn read_line(number: Int, bytes: [u8]) -> Line? {
  claim if succeeds {
    if result is some(line) {
      halves_of(bytes) == (line.heading.bytes, line.body.bytes)
    } else {
      halves_of(bytes) is none
    }
  }

  text = bytes.utf8() else fail Mistake { line_number: number, message: "this isn't UTF-8 text" }
  trimmed = unicode.trim(text)

  // Checked before comments, since an editor may show what follows such a character as a new line.
  if trimmed.chars.any(
    char => char is '\u{b}' | '\u{c}' | '\r' | '\u{85}' | '\u{2028}' | '\u{2029}'
  ) {
    fail Mistake { line_number: number, message: "lines have to end with LF or CR LF" }
  }

  if trimmed.is_empty() { return none }
  if trimmed.starts_with("#") {
    // A backspace or an escape code could make a terminal show the comment as a ballot.
    if trimmed.chars.any(char => char != '\t' and unicode.category(char) is :control) {
      fail Mistake { line_number: number, message: "this line has a control character in it" }
    }

    return none
  }

  (heading, some(body)) = trimmed.cut(':')
    else fail Mistake { line_number: number, message: "expected a colon, as in \"3: Ann, Bo\"" }
  Line { number, heading: unicode.trim(heading), body: unicode.trim(body) }
}

fn only_one(earlier: Line?, line: Line) -> Line {
  from line

  if earlier is some(first) {
    fail line.mistake("\"{line.heading}\" was already given on line {first.number}")
  }

  line
}

pub fn read_sections(file: [u8]) -> Sections {
  claim if succeeds { voters_on(result.ballots) == voters_in(file) }
  claim if succeeds {
    every bytes in lines_of(file) {
      if voters_declared(bytes) is some(number) {
        result.voters is some(line) and line.body.bytes == number
      }
    }
  }

  var sections = Sections {}, number = 0
  for bytes in (file.strip_prefix("\u{feff}") else file).split('\n') {
    invariant voters_on(sections.ballots) + _rest.remaining().sum(later => voters_cast(later))
      == voters_in(file)
    invariant number <= lines_of(file).size and _rest.remaining() == lines_of(file)[number..]
    invariant every earlier in lines_of(file)[..number] {
      if voters_declared(earlier) is some(said) {
        sections.voters is some(kept) and kept.body.bytes == said
      }
    }

    number += 1
    line = read_line(number, bytes) else continue
    match line.heading.lower_ascii() {
      "positions" => sections.positions = only_one(sections.positions, line)
      "candidates" => sections.candidates = only_one(sections.candidates, line)
      "withdrawn" => sections.withdrawn = only_one(sections.withdrawn, line)
      "tiebreak" => sections.tiebreak = only_one(sections.tiebreak, line)
      "voters" => sections.voters = only_one(sections.voters, line)
      heading if heading.words().first() is some("reserved") =>
        sections.groups.push(:reservation(line))
      heading if heading.words().first() is some("quota") => sections.groups.push(:quota(line))
      heading if heading.words().first() is some("fixed") => sections.fixed.push(line)
      _ if line.heading.get(0) is some('0'..='9') => sections.ballots.push(line)
      else => fail line.mistake("\"{line.heading}\" is neither a heading nor a number of voters")
    }
  }

  sections
}

// The voters on these ballot lines.
pub spec fn voters_on(lines: [Line]) -> Int { lines.sum(line => parsed_int(line.heading) else 0) }

// `what` says what the number is, for a message.
pub fn Line.read_number(self, text: Str, what: Str) -> Int {
  claim if succeeds { result >= 1 and parsed_int(text) == result }

  is_digits = not text.is_empty() and text.bytes.all(byte => byte.is_digit())
  if not is_digits { fail @mistake("expected {what}, but found \"{text}\"") }
  number = text.to_int() else fail @mistake("{text} is too large")
  if number < 1 { fail @mistake("{what} has to be at least 1") }
  number
}

pub fn Line.check_position(self, position: Int, last_position: Int) {
  if position > last_position { fail @mistake("the list has no position {position}") }
}

pub fn Line.read_names(self) -> List<Str> {
  if @body.is_empty() { return [] }
  names = @body.split(',').map(name => unicode.trim(name))
  if names.any(name => name.is_empty()) { fail @mistake("a name is missing beside a comma") }
  names
}
