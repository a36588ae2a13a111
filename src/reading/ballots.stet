// Reads the ballot lines, and checks them against the declared number of voters.
import ../election { Ballot, Candidate }
import ./lines { Line, voters_on }
import ./names { Roll, is_on, read_candidates }

// Ballots that approve the same candidates are put together, where the first of them was.
pub fn read_ballots(lines: [Line], roll: Roll) -> List<Ballot> {
  // No voter is dropped or made up.
  claim if succeeds { result.sum(ballot => ballot.voters) == voters_on(lines) }
  claim if succeeds { voters_on(lines) <= Int.max_value() }
  claim if succeeds {
    every ballot in result, candidate in ballot.approved { is_on(roll, candidate) }
  }

  var voters_by_choice = Map<List<Candidate>, Int>(), all_voters = 0
  for at, line in lines {
    invariant voters_by_choice.values().sum() == all_voters and all_voters == voters_on(lines[..at])
    invariant every approved, voters in voters_by_choice {
      voters >= 1
        and (every i in 1..approved.size { approved[i - 1] < approved[i] })
        and every candidate in approved { is_on(roll, candidate) }
    }

    voters = line.read_number(line.heading, "a number of voters")
    all_voters = all_voters.checked_add(voters) else fail line.mistake("there are too many voters")
    voters_by_choice.get_or_insert(read_candidates(line, roll).sorted(), 0) += voters
  }

  var ballots = List<Ballot>()
  for approved, voters in voters_by_choice { ballots.push(Ballot { voters, approved }) }
  ballots
}

// Checks the ballots against a line such as "voters: 30".
pub fn check_voters(line: Line, ballots: [Ballot]) {
  declared = line.read_number(line.body, "a number of voters")
  entered = ballots.sum(ballot => ballot.voters)
  if entered != declared {
    fail line.mistake(
      "the number of voters is given as {declared}, but the ballot lines add up to {entered}"
    )
  }
}
