// phragmen [--list-only] FILE
//
// Reads an election, counts it and prints the result. Only this module does input and output.
import cli
import io
import system
import ./count { Count }
import ./election_file
import ./listing
import ./reading/lines { agrees_with, voters_in }
import ./worksheet

// Orders candidates from approval ballots by Phragmén's load-sharing method.
data Options {
  file: cli.FileOrDash,  // the election, or - for standard input
  list_only: Bool,       // print the list without the worksheet
}

Options is cli.Cli { file as "FILE" }

// The ways that a run can end without a full list that meets its quotas.
table Shortfall | exit_code: u8 {
  vacancy       | 1
  bad_input     | 2
  open_tie      | 3
  lost_output   | 4
  unmet_quota   | 5
}

fn report(shortfall: Shortfall, message: Str) -> u8 {
  io.report(shortfall.exit_code, "phragmen: {system.unquoted_line(message)}")
}

// Returns the exit code of a count that's over.
fn conclude(count: Count) -> u8 {
  proved require count.is_over()
  claim (result is 0 | 5)
    == (count.outcomes.size == count.election.positions
      and every outcome in count.outcomes { outcome is :filled(_, _) })
  claim (result == 3) == any outcome in count.outcomes { outcome is :deadlocked(_) }
  claim if result is 0 | 5 { (result == 0) == count.unmet_quotas().is_empty() }
  claim result is 0 | 1 | 3 | 5

  if count.outcomes.last() is some(:deadlocked(tied)) {
    return report(
      :open_tie,
      "the count stopped at a tie for position {count.outcomes.size}. "
        + "To go on, declare a \"tiebreak:\" that names {count.election.names_of(tied)}",
    )
  }

  filled = count.outcomes.count(outcome => outcome is :filled(_, _))
  positions = count.election.positions
  if filled < positions {
    return report(
      :vacancy,
      "filled only {filled} of {positions.with_noun("position", "positions")}",
    )
  }

  unmet = count.unmet_quotas().size
  if unmet > 0 {
    return report(:unmet_quota, "there are too few eligible members for {unmet.with_noun("quota")}")
  }

  0
}

fn main() -> u8 {
  // The list comes from a count that has exactly the voters on the file's ballot lines, and as
  // many as it declares.
  claim before listing.text(count) {
    any io.Reader.read_all(_, _) returned file {
      voters = count.election.ballots.sum(ballot => ballot.voters)
      voters == voters_in(file) and agrees_with(file, voters)
    }
  }

  options = cli.read<Options>("phragmen") catch e { return cli.report(e) }
  file = io.reader_or_stdin(options.file.path()).read_all() catch e {
    return report(:bad_input, "{e}")
  }

  election = election_file.parse(file) catch mistake {
    place = if mistake.line_number is some(number) { "line {number}: " } else { "" }
    return report(:bad_input, "{place}{mistake.message}")
  }

  var count = Count(election)
  io.with_stdout(print => {
    if options.list_only {
      count.finish()
    } else {
      print(worksheet.opening(count.election))
      while not count.is_over() {
        round = count.next_round()
        print(worksheet.page(count, round))
      }

      print("THE LIST\n")
    }

    print(listing.text(count))
  }) catch e {
    return report(:lost_output, "the output is incomplete: {e}")
  }

  conclude(count)
}
