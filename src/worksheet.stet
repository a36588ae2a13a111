// The worksheet, which has all that an observer needs to repeat the count by hand.
import unicode
import ./count { Contender, Count, Round }
import ./election { Candidate, Election, Placeholder }
import ./loads { Headcount }
import ./method
import ./notes { positions_text, restriction, vacancy }
import ./quotas { Demand }

fn voter_count(election: Election) -> Int { election.ballots.sum(ballot => ballot.voters) }

fn voters_text(voters: Int) -> Text {
  if voters == 1 { "1 voter" } else { "{voters} voters" }
}

fn indented(block: Str) -> Text {
  block.lines().map(line => if line.is_empty() { "\n" } else { "  {line}\n" }).join("")
}

fn names_or(election: Election, candidates: [Candidate], placeholder: Placeholder) -> Text {
  if candidates.is_empty() { placeholder.words } else { election.names_of(candidates) }
}

fn declarations(election: Election) -> Text {
  var text = "Positions: {election.positions}\nCandidates: {election.names.join(", ")}\n"
  if not election.withdrawn.is_empty() {
    text.add("Withdrawn: {election.names_of(election.withdrawn)}\n")
  }

  for reservation in election.reservations {
    positions = positions_text(reservation.positions)
    members = names_or(election, reservation.wording.member_order, :nobody)
    text.add("Reserved {positions} for {reservation.wording.name}: {members}\n")
  }

  for one in election.fixed {
    text.add("Fixed {one.position}: {election.names[one.candidate]}\n")
  }

  var targets = List.filled(election.groups.size, List<Text>())
  for quota in election.quotas { targets[quota.group].push(quota.target()) }
  for first in election.first_quotas() {
    quota = election.quotas[first]
    members = names_or(election, quota.wording.member_order, :nobody)
    text.add("Quota {targets[quota.group].join(", ")} for {quota.wording.name}: {members}\n")
  }

  tiebreak = names_or(election, election.tiebreak, :no_tiebreak)
  text + "Tiebreak: {tiebreak}\n"
}

fn ballot_table(election: Election) -> Text {
  var rows: List<List<Text>> = [["Ballot", "Voters", "Approves"]]
  for at, ballot in election.ballots {
    approved = names_or(election, ballot.approved, :nobody)
    rows.push(["{at + 1}", "{ballot.voters}", approved])
  }

  rows.push(["Total", "{voter_count(election)}"])
  unicode.format_table(rows, [:right, :right])
}

// Returns what comes before the first round.
pub fn opening(election: Election) -> Text {
  "ELECTION\n{indented(declarations(election))}\n{indented(ballot_table(election))}\n"
    + "METHOD\n{indented(method.text(election))}\n"
}

// Returns each tier's name. A vacant position adds no tier, so a level is named by its position.
fn tier_names(count: Count) -> List<Text> {
  var names: List<Text> = ["0"]
  for at, outcome in count.outcomes {
    if outcome is :filled(_, _) { names.push("L{at + 1}") }
  }

  names
}

// Returns the sum that gives a contender's level.
fn working(round: Round, contender: Contender, names: [Text]) -> Text {
  var terms = "", left_out = List<Text>()
  for tier, voters in contender.support {
    if tier == 0 or voters == 0 { continue }
    if round.loads_before.is_above(tier, contender.level) {
      left_out.push("{voters_text(voters)} at {names[tier]}")
    } else {
      terms.add(" + {voters}×{names[tier]}")
    }
  }

  sum = if terms.is_empty() { "1" } else { "(1{terms})" }
  aside = if left_out.is_empty() { "" } else { ", leaving out {left_out.join(" and ")}" }
  "{sum} / {contender.level.sharers}{aside}"
}

// Returns why a position is held. The total is added up from the rows, as an observer would.
fn need_table(election: Election, position: Int, demand: Demand) -> Text {
  var rows: List<List<Text>> = [["Group", "Need"]]
  for first in election.first_quotas() {
    quota = election.quotas[first]
    rows.push([quota.wording.name, "{demand.needs[quota.group]}"])
  }

  rows.push(["Total", "{demand.needs.sum()}"])
  "At N = {demand.top}, the needs add up to the room.\n"
    + "Room (open positions from {position} through {demand.top}): {demand.room}\n\n"
    + unicode.format_table(rows, [:left, :right])
}

fn contender_table(election: Election, round: Round, names: [Text]) -> Text {
  // No level is below 1 / voters, so this always shows at least four significant digits.
  places = "{voter_count(election)}".size + 3
  var ranked = copy round.contenders
  ranked.sort_with((a, b) => a.level.compare(b.level) < 0)

  var rows: List<List<Text>> = [["Contender", "About", "Level", "Working"]]
  for contender in ranked {
    level = round.loads_before.of_level(contender.level)
    name = election.names[contender.candidate]
    rows.push([name, level.rounded(places), level.text(), working(round, contender, names)])
  }

  unicode.format_table(rows, [:left, :right])
}

fn verdict(election: Election, round: Round) -> Text {
  match round.outcome {
    :filled(winner, _) if election.is_position_fixed(round.position) => "{election.names[winner]} is fixed here, and takes position {round.position} whatever the level."
    :filled(winner, [_]) =>
      "{election.names[winner]} has the lowest level, and takes position {round.position}."
    :filled(winner, tied) => "TIE at the lowest level: {election.names_of(tied)}.\n"
      + "{election.names[winner]} is first of these in the tiebreak, and takes position {round.position}."
    :deadlocked(tied) => "TIE at the lowest level: {election.names_of(tied)}.\n"
      + "No declared tiebreak names them all, so the count stops here."
    :vacant => "{vacancy(election, round.position).reason}\nThe position stays vacant."
    :exhausted => "Each candidate is listed, has withdrawn or has no approvals.\nThe rest of the list stays vacant."
  }
}

// Returns who carries each load. The total is added up from the rows, as an observer would.
fn load_table(count: Count, names: [Text]) -> Text {
  var voters = List<Headcount>.filled(names.size, 0), raised = List<Text>()
  for at, tier in count.loads.tiers {
    voters[tier] += count.election.ballots[at].voters
    if tier == names.size - 1 { raised.push("{at + 1}") }
  }

  var rows: List<List<Text>> = [["Load", "Voters", "Each", "Together"]]
  for tier, name in names {
    if voters[tier] == 0 { continue }
    together = count.loads.of_voters(tier, voters[tier])
    rows.push([name, "{voters[tier]}", count.loads.of_tier(tier).text(), together.text()])
  }

  rows.push(["Total", "{voters.sum()}", "", count.loads.of_all(voters).text()])
  "Ballots that now carry {names[names.size - 1]}: {raised.join(", ")}\n\n"
    + unicode.format_table(rows, [:left, :right])
}

// Returns the page for the round that the count has just finished.
pub fn page(count: Count, round: Round) -> Text {
  election = count.election
  names = tier_names(count)
  var text = "POSITION {round.position}"
  held_for = count.held_for[round.position - 1]
  if restriction(election, round.position, held_for) is some(note) { text.add(", {note}") }
  text.add("\n")
  if round.hold is some(demand) {
    text.add("{indented(need_table(election, round.position, demand))}\n")
  }

  if not round.contenders.is_empty() {
    text.add("{indented(contender_table(election, round, names))}\n")
  }

  text.add(indented(verdict(election, round)))
  if round.outcome is :filled(_, _) { text.add(indented(load_table(count, names))) }
  text + "\n"
}
