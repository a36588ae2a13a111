// The ordered list, as it's printed.
import unicode
import ./count { Count, Outcome }
import ./election { Election, Placeholder }
import ./notes { restriction, vacancy }
import ./quotas { Unmet }

fn holder(election: Election, outcome: Outcome) -> Text {
  match outcome {
    :filled(winner, _) => election.names[winner]
    :deadlocked(_) => Placeholder.undecided.words
    :vacant | :exhausted => Placeholder.vacant.words
  }
}

fn remark(election: Election, position: Int, outcome: Outcome) -> Text? {
  match outcome {
    :filled(winner, lowest) => {
      others = lowest.filter(candidate => candidate != winner)
      if others.is_empty() {
        none
      } else {
        "tied with {election.names_of(others)}; won by the tiebreak"
      }
    }
    :deadlocked(lowest) => "tied: {election.names_of(lowest)}"
    :vacant => vacancy(election, position).remark
    :exhausted => "no candidate with any approvals is left"
  }
}

fn row(election: Election, position: Int, outcome: Outcome, held_for: [Size]) -> List<Text> {
  is_span = outcome is :exhausted and position < election.positions
  var cells: List<Text> = [
    if is_span { "{position}-{election.positions}" } else { "{position}" },
    holder(election, outcome),
  ]

  var notes = List<Text>()
  if restriction(election, position, held_for) is some(note) { notes.push(note) }
  if remark(election, position, outcome) is some(note) { notes.push(note) }
  if not notes.is_empty() { cells.push(notes.join("; ")) }
  cells
}

pub fn text(count: Count) -> Text {
  proved require count.is_over()

  rows = List.filled_by(
    count.outcomes.size,
    at => row(count.election, at + 1, count.outcomes[at], count.held_for[at]),
  )
  var lines = unicode.format_table(rows, [:right])
  for Unmet { quota, eligible } in count.unmet_quotas() {
    lines.add(
      "Quota not met: {quota.target()} for {quota.wording.name} (eligible members: {eligible})\n"
    )
  }

  lines
}
