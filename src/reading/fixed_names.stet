// Reads the "fixed" lines. Whether they leave enough for the quotas is checked in blame.stet.
import unicode
import ../election { Ballot, Candidate, Fixed, Reservation, are_one_to_one }
import ./lines { Line }
import ./names { Roll, read_candidates }

// Reads a line such as "fixed 5: Dev".
fn read_fixed(line: Line, roll: Roll, last_position: Int) -> Fixed {
  form = "expected one position and one candidate, as in \"fixed 5: Dev\""
  [_, number] = unicode.words(line.heading) else fail line.mistake(form)
  position = line.read_number(number, "a position")
  [candidate] = read_candidates(line, roll) else fail line.mistake(form)
  line.check_position(position, last_position)
  if position > roll.size {
    fail line.mistake(
      "position {position} is greater than the number of candidates, which is {roll.size}"
    )
  }

  Fixed { position, candidate }
}

// Returns a fixed name for each line.
pub fn read_fixed_names(
  lines: [Line],
  roll: Roll,
  last_position: Int,
  ballots: [Ballot],
  withdrawn: [Candidate],
  reservations: [Reservation],
) -> List<Fixed> {
  claim if succeeds { result.size == lines.size and are_one_to_one(result) }
  claim if succeeds {
    every one in result {
      one.can_be_honored(last_position, ballots, withdrawn, reservations)
    }
  }

  var fixed = List<Fixed>()
  for line in lines {
    Fixed { position, candidate } = read_fixed(line, roll, last_position)
    if reservations.first_where(rule => rule.positions.has(position)) is some(rule) {
      fail line.mistake("position {position} is reserved for {rule.wording.name}")
    }

    if withdrawn.has(candidate) { fail line.mistake("\"{line.body}\" has withdrawn") }
    if fixed.find_where(one => one.position == position) is some(at) {
      fail line.mistake("position {position} was already fixed on line {lines[at].number}")
    }

    if fixed.find_where(one => one.candidate == candidate) is some(at) {
      fail line.mistake("\"{line.body}\" was already fixed on line {lines[at].number}")
    }

    if not ballots.any(ballot => ballot.approved.has(candidate)) {
      fail line.mistake(
        "nobody approved \"{line.body}\", so no voter could carry the position's load"
      )
    }

    fixed.push(Fixed { position, candidate })
  }

  fixed
}
