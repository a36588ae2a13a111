// The ordered list, as it's printed.
import unicode
import ./count { Count, Outcome }
import ./election { Election }

fn row(election: Election, position: Int, outcome: Outcome) -> List<Text> {
  match outcome {
    :filled(winner, lowest) => {
      var cells: List<Text> = ["{position}", election.names[winner]]
      others = lowest.filter(candidate => candidate != winner)
      if not others.is_empty() {
        cells.push("tied with {election.names_of(others)}; won by the tiebreak")
      }

      cells
    }
    :deadlocked(lowest) => ["{position}", "(undecided)", "tied: {election.names_of(lowest)}"]
    :exhausted => {
      last = election.positions
      span = if position == last { "{position}" } else { "{position}-{last}" }
      [span, "(vacant)", "no candidate with any approvals is left"]
    }
  }
}

pub fn text(count: Count) -> Text {
  rows = List.filled_by(count.outcomes.size, at => row(count.election, at + 1, count.outcomes[at]))
  unicode.format_table(rows, [:right])
}
