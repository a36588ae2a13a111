import ../election_file { mistake_in, parse, three_candidates }

test "a file from Windows is read the same" {
  file = three_candidates + "1: Bo\n"
  expect parse("\u{feff}" + file.replace("\n", "\r\n")) == parse(file)
}

test "a ballot can't hide in a comment" {
  line_break = each("\r", "\u{b}", "\u{c}", "\u{85}", "\u{2028}", "\u{2029}")
  expect mistake_in(three_candidates + "# late{line_break}9: Bo")
    == "3: lines have to end with LF or CR LF"
}

test "a ballot can't hide behind a terminal's control codes" {
  // A terminal shows "9: Bo" on a line of its own, after a backspace or the code for a new line.
  comment = each("#\u{8}9: Bo", "# late\u{1b}E9: Bo")
  expect mistake_in(three_candidates + comment) == "3: this line has a control character in it"
}

test "a comment may hold any text, and no control character but a tab" {
  for code in 0..=0x30ff {
    char = Char.of(u32(code)) else panic("the surrogates come later")
    if char == '\n' { continue }
    is_control = unicode.category(char) is :control | :line_separator | :paragraph_separator
    mistake = mistake_in(three_candidates + "# late{char}9: Bo")
    expect if is_control and char != '\t' { mistake.starts_with("3: ") } else { mistake == "none" }
  }
}

test "no declaration can be replaced by a second one" {
  line = each("positions: 2", "candidates: Ann", "withdrawn: Ann", "tiebreak: Ann", "voters: 1")
  expect mistake_in("{line}\n\n{line.upper_ascii()}").starts_with("3: ")
}
