import ../election { Ballot, Election, Group, Quota, Reservation, Wording }
import ../election_file { mistake_in, parse, three_candidates }

test "a name matches whatever its case, and however its accent was typed" {
  expect parse(three_candidates + "1: ANN, zoe\u{308}").ballots
    == [Ballot { voters: 1, approved: [0, 2] }]
}

test "no candidate can be mistaken for a blank ballot or an empty position" {
  name = each("(nobody)", "(Nobody)", "(none declared)", "(vacant)", "(undecided)")
  expect mistake_in("positions: 1\ncandidates: Ann, {name}")
    == "2: \"{name}\" can't be a name, since it's printed where there is none"
  expect mistake_in("positions: 1\ncandidates: Nobody, Vacant, (none of the above)") == "none"
}

test "nobody can be a candidate twice, under names that print alike" {
  again = each("Ann\u{a0}Lee", "Ann  Lee", "Ann Lee\u{200b}")
  expect mistake_in("positions: 2\ncandidates: Ann Lee, Bo, {again}")
    == "2: \"{again}\" is named twice"
}

// Returns the characters with a Unicode property, apart from those that no name may hold.
fn allowed_with(property: Str) -> List<Char> {
  var chars = List<Char>()
  ranges = unicode.property_ranges(property) else panic("Unicode has this property")
  for range in ranges.chunks(2) {
    for code in range[0]..=range[1] {
      if Char.of(u32(code)) is some(char) and not char.is_unsafe_to_print() { chars.push(char) }
    }
  }

  chars
}

// Unicode calls this a symbol, but it prints as a space.
const blank_braille = '\u{2800}'

// Returns ways to type a name that a reader would take for the same name.
fn lookalikes(name: Str) -> List<Text> {
  var typed: List<Text> = ["{blank_braille}{name}", "{name}{blank_braille}"]
  for space in allowed_with("White_Space") + [blank_braille] {
    typed.push(name.replace(" ", "{space}"))
    typed.push(name.replace(" ", " {space}"))
  }

  for hidden in allowed_with("Default_Ignorable_Code_Point") {
    typed.push("{hidden} {name}{hidden}")
    typed.push(name.replace(" ", " {hidden} "))
    typed.push(name.chars.map(char => "{char}").join("{hidden}"))
  }

  typed
}

// Two spellings are one candidate on every line that can name one.
fn expect_one_candidate(declared: Str, typed: Str) {
  file = """
    positions: 2
    candidates: Bo, {declared}
    withdrawn: {typed}
    reserved 1 for youth: {typed}
    quota 1 in top 2 for youth: {typed}
    tiebreak: {typed}
    2: {typed}
    3: {declared}
    """
  wording = Wording { name: "youth", member_order: [1] }
  expect parse(file) == Election {
    names: ["Bo", declared],
    positions: 2,
    ballots: [Ballot { voters: 5, approved: [1] }],
    withdrawn: [1],
    reservations: [Reservation { positions: [1], group: 0, wording }],
    groups: [Group { members: [1], first_quota: 0 }],
    quotas: [Quota { least: 1, top: 2, group: 0, wording: Frozen.of(wording) }],
    tiebreak: [1],
  }

  expect mistake_in("positions: 1\ncandidates: {declared}, {typed}").ends_with("is named twice")
}

test "spacing and invisible characters never make a different name" {
  for typed in lookalikes("Zoe\u{308} Lee") {
    expect_one_candidate("Zoë Lee", typed)
    expect_one_candidate(typed, "Zoë Lee")
  }

  for name in lookalikes("(none declared)") + lookalikes("") {
    expect mistake_in("positions: 1\ncandidates: Ann, {name}").starts_with("2: ")
  }
}

test "spacing and invisible characters never make a different group" {
  for typed in lookalikes("young women") {
    election =
      parse(three_candidates + "reserved 1 for {typed}: Bo\nquota 1 in top 2 for young women: Bo")
    expect election.reservations[0].group == election.quotas[0].group
  }
}

test "every line that gives a name refuses one that has nothing to see" {
  top = "positions: 1\n"
  for blank in allowed_with("White_Space")
      + allowed_with("Default_Ignorable_Code_Point")
      + [blank_braille] {
    for name in ["{blank}", "{blank} {blank}", "{blank_braille}{blank}\u{200b}"] {
      expect mistake_in(top + "candidates: Ann, {name}").starts_with("2: ")
      expect mistake_in(top + "reserved 1 for {name}: Ann\ncandidates: Ann").starts_with("2: ")
      expect mistake_in(top + "quota 1 in top 1 for {name}: Ann\ncandidates: Ann")
        .starts_with("2: ")
    }
  }
}

test "a Turkish name matches in capitals" {
  expect_one_candidate("Işık", "IŞIK")
  expect_one_candidate("Ali", "ALİ")
}

test "every letter matches in every case, by Unicode's rules and by the Turkish ones" {
  for letter in allowed_with("Cased") {
    name = "A{letter}a {letter}"
    expect_one_candidate(name, unicode.upper(name))
    expect_one_candidate(name, unicode.lower(name))
    expect_one_candidate(name, unicode.upper(name.replace("i", "İ")))
    expect_one_candidate(name, unicode.lower(name.replace("I", "ı").replace("İ", "i")))
    expect_one_candidate(name, unicode.nfd(unicode.upper(name)))
  }
}

test "a ballot in capitals is never guessed to be for one of two candidates" {
  expect mistake_in("positions: 1\ncandidates: Sıla, Sila\n5: SILA") == "2: \"Sila\" is named twice"
}

// The marks that can be typed in several ways, which all count as one character. The first way is
// the plain one.
table Mark     | ways: Str {
  apostrophe   | "'\u{2019}\u{2018}\u{2bc}"
  hyphen       | "-\u{2010}\u{2011}\u{2012}\u{2013}\u{2014}\u{2015}\u{2212}"
  double_quote | "\"“”„«»"
}

fn Mark.forms(self) -> List<Text> { @ways.chars.map(char => "{char}") }

fn Mark.each_form(self) -> Text { @forms()[each(0..@forms().size)] }

test "the four apostrophes are one character, wherever they are in a name" {
  (declared, typed) = (Mark.apostrophe.each_form(), Mark.apostrophe.each_form())
  for name in ["O'Neil", "'t Hooft", "Nicolo'", "Ka'ahu'ula", "ΟΔΟΣ'Α", "Ali'\u{301}i", "'"] {
    expect_one_candidate(name.replace("'", declared), unicode.lower(name.replace("'", typed)))
  }

  // This letter has an apostrophe in it, which its capital spells out.
  expect_one_candidate("ŉ Ann", "{typed}N Ann")
}

test "all hyphens are one character and all double quotation marks another, wherever they are" {
  forms = each(Mark.hyphen, Mark.double_quote).forms()
  for name in ["Anne*Marie*Lee", "Robert *Bob* Lee", "*Lee*", "Al * Bo * Cy", "**"] {
    for declared in forms {
      for typed in forms {
        expect_one_candidate(name.replace("*", declared), name.replace("*", typed))
      }
    }
  }
}

test "no other character is an apostrophe, a hyphen or a double quotation mark" {
  top = "positions: 1\ncandidates: O'Neil, A-B, \"C\"\n1: "
  (mark, name) = each((Mark.apostrophe, "O*Neil"), (Mark.hyphen, "A*B"), (Mark.double_quote, "*C*"))
  for code in 0..=0x30ff {
    char = Char.of(u32(code)) else panic("the surrogates come later")
    is_counted = mistake_in(top + name.replace("*", "{char}")) == "none"
    expect is_counted == mark.forms().has("{char}")
  }
}

test "an apostrophe makes a different name, and so does a letter of another alphabet" {
  expect mistake_in("positions: 1\ncandidates: O'Neil, ONeil, Ann, \u{410}nn") == "none"
}

// Returns all that the count goes by, or else the line that's refused.
fn reading_of(file: Str) -> (Election?, Int?) {
  var election = parse(file) catch mistake { return (none, mistake.line_number) }
  for edit name in election.names { name = "" }
  for edit reservation in election.reservations { reservation.wording.name = "" }
  for edit quota in election.quotas {
    quota.wording = Frozen.of(Wording { ..quota.wording.value, name: "" })
  }

  (election, none)
}

type FormChoice = Int where 0 <= it < 24  // a multiple of the number of each mark's forms

// Returns the file with each plain mark in the form that the next choice picks.
fn with_marks_retyped(file: Str, choices: [FormChoice]) -> Text {
  var retyped = "", used = 0
  for char in file.chars {
    if Mark.all.first_where(mark => mark.ways.starts_with("{char}")) is some(mark) {
      retyped.add(mark.forms()[choices[used] % mark.forms().size])
      used += 1
    } else {
      retyped.push_char(char)
    }
  }

  retyped
}

test "which apostrophes, hyphens and quotation marks were typed never changes what's counted" (
  choices: [FormChoice; 64],
) {
  (ann, bob, jo) = ("Anne-Marie O'Neil", `"Bob" D'Arcy`, "Jo-Jo N'Dour")
  (league, club) = (`women's "under-30"`, `"a-b"`)
  file = """
    positions: 3
    candidates: {ann}, {bob}, {jo}, Bo
    withdrawn: {jo}
    reserved 2 for {league}: {bob}, {ann}
    tiebreak: {bob}, {ann}
    3: {ann}, {jo}
    2: {jo}, {ann}

    """
  for last_lines in [
    "reserved 3 for {league}: {ann}, {bob}",
    "reserved 3 for {league}: {ann}",
    "quota 1 in top 1 for {league}: {ann}",
    "quota 1 in top 2 for {league}: {ann}, {bob}",
    "quota 1 in top 1 for {league}: {ann}, {bob}\nquota 2 in top 3 for {league}: {ann}, {bob}",
    "quota 1 in top 1 for {club}: {ann}\nquota 2 in top 3 for {club}: {ann}",
    "1: {bob}, {bob}",
    "fixed 1: {ann}",
    "fixed 1: {ann}\nfixed 3: {ann}",
  ] {
    plain = file + last_lines
    expect reading_of(with_marks_retyped(plain, choices)) == reading_of(plain)
  }
}

test "names that a reader can tell apart are different candidates" {
  expect mistake_in("positions: 1\ncandidates: Ann Lee, AnnLee, An nLee, Ann-Lee, Ann Lée")
    == "none"

  // This ballot is shown as one for 21.
  expect mistake_in("positions: 1\ncandidates: 12, 21\n1: \u{202e}12").starts_with("3: ")
}

test "a name has to have something to print" {
  expect mistake_in("positions: 1\ncandidates: Ann, \u{200b}") == "2: a name is invisible"
}

test "a name in quotes stays one candidate, or the file is refused" {
  (open, close) = (Mark.double_quote.each_form(), Mark.double_quote.each_form())
  declaring = "positions: 1\ncandidates: Bo, "
  for form in ["<Lee>", "Robert <Bob> Lee", "<Al> <Bob> Lee", "Lee<>"] {
    name = form.replace("<", open).replace(">", close)
    expect parse(declaring + name).names == ["Bo", name]
  }

  for form in ["<Lee, Ann>", "<Lee, Ann, Jr.>", "<Lee, <Bob>>", "<<Bob> Lee, Jr.>", "Al <,> Lee"] {
    mistake = mistake_in(declaring + form.replace("<", open).replace(">", close))
    expect mistake.starts_with("2: ") and mistake.ends_with("can't hold a comma, even in quotes")
  }
}

test "only a double quotation mark in a candidate's name has to be paired" {
  for mark in allowed_with("Quotation_Mark") {
    is_refused = mistake_in("positions: 1\ncandidates: Ann{mark}") != "none"
    expect is_refused == Mark.double_quote.forms().has("{mark}")
    expect mistake_in(three_candidates + "# {mark}\nreserved 1 for 6{mark} and over: Bo") == "none"
  }

  expect parse("positions: 1\ncandidates: Al King, Jr.").names == ["Al King", "Jr."]
}
