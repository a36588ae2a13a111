// Checks the count against a slow model that's written from the spec's words, and against what
// voters are promised. The model keeps a fraction for each voter, and shares no code with the
// count.
import ./count { Count, Outcome }
import ./election { Ballot, Election, Reservation }

// Small numbers make ties and overlaps common, and keep the model's fractions within an Int.
const candidate_count = 5
type Who = Int where 0 <= it < candidate_count
type Copies = Int where 1 <= it <= 3
type Paper { copies: Copies, approves: [Bool; 5] }
type Papers = List<Paper> where it.size <= 8
type Group = Int where 0 <= it < 3

type Rules {
  withdrawn: List<Who>,
  members: [[Bool; 5]; 3],    // of each group
  reserved_for: [Group?; 6],  // each position
  tiebreak: List<Who>,
}

fn chosen(marks: [Bool]) -> List<Size> {
  var found = List<Size>()
  for at, is_marked in marks {
    if is_marked { found.push(at) }
  }

  found
}

fn election_of(papers: [Paper], take tiebreak: List<Size>) -> Election {
  Election {
    names: ["A", "B", "C", "D", "E"],
    positions: 6,
    ballots: papers.map(paper => Ballot { voters: paper.copies, approved: chosen(paper.approves) }),
    tiebreak,
  }
}

fn once_each(some_of_them: [Who]) -> List<Size> {
  Set.of(some_of_them.map(who => Size(who))).keys()
}

fn election_under(rules: Rules, papers: [Paper]) -> Election {
  var election = election_of(papers, once_each(rules.tiebreak))
  election.withdrawn = once_each(rules.withdrawn)
  for group, members in rules.members {
    election.reservations.push(Reservation {
      positions: chosen(rules.reserved_for.map(owner => owner == group)).map(at => at + 1),
      group: "group {group}",
      members: chosen(members),
    })
  }

  election
}

// Few drawn rules would let a count get far, so each is also tried with fewer withdrawals, and with
// a full tiebreak.
fn variations(rules: Rules) -> List<Rules> {
  var all = List<Rules>()
  for most in [0, 1, 2, rules.withdrawn.size] {
    withdrawn = copy rules.withdrawn.first_items(most)
    all.push_unique(Rules { ..rules, withdrawn })
    all.push_unique(Rules { ..rules, withdrawn, tiebreak: rules.tiebreak + [3, 0, 4, 1, 2] })
  }

  all
}

type Ratio { top: Int, bottom: Int }

fn ratio(top: Int, bottom: Int) -> Ratio {
  Ratio { top: top / top.gcd(bottom), bottom: bottom / top.gcd(bottom) }
}

fn Ratio.plus(self, other: Ratio) -> Ratio {
  ratio(@top * other.bottom + other.top * @bottom, @bottom * other.bottom)
}

fn Ratio.is_below(self, other: Ratio) -> Bool { @top * other.bottom < other.top * @bottom }

fn Ratio.shown(self) -> Text {
  if @bottom == 1 { "{@top}" } else { "{@top}/{@bottom}" }
}

type Voter { approves: [Bool; 5], load: Ratio }

// Pours one unit over the supporters, least loaded first, until it reaches no more of them.
fn poured_level(voters: [Voter], candidate: Int) -> Ratio? {
  var loads = voters.filter(voter => voter.approves[candidate]).map(voter => voter.load)
  loads.sort_with((a, b) => a.is_below(b))
  var total = ratio(1, 1), level: Ratio? = none
  for at, load in loads {
    if level is some(reached) and reached.is_below(load) { break }
    total = total.plus(load)
    level = ratio(total.top, total.bottom * (at + 1))
  }

  level
}

fn check_against_model(papers: [Paper], rules: Rules) {
  tiebreak = once_each(rules.tiebreak)
  var count = Count(election_under(rules, papers)), voters = List<Voter>(), listed = List<Size>()
  for paper in papers {
    voters.grow_by(paper.copies, Voter { approves: paper.approves, load: ratio(0, 1) })
  }

  for owner in rules.reserved_for {
    is_reserved = owner is not none
    var levels = List<(Size, Ratio)>()
    for candidate in 0..candidate_count {
      if listed.has(candidate) or rules.withdrawn.has(candidate) { continue }
      if owner is some(group) and not rules.members[group][candidate] { continue }
      if poured_level(voters, candidate) is some(level) { levels.push((candidate, level)) }
    }

    round = count.next_round()
    expect round.contenders.map(
      one => (one.candidate, round.loads_before.of_level(one.level).text())
    ) == levels.map(one => (one.0, one.1.shown()))

    best = levels.filter(one => not levels.any(other => other.1.is_below(one.1)))
    lowest = best.map(one => one.0)
    if lowest.is_empty() {
      expect round.outcome == if is_reserved { Outcome.vacant } else { Outcome.exhausted }
      if is_reserved { continue } else { break }
    }

    in_order = if lowest.size == 1 { lowest } else { tiebreak.filter(who => lowest.has(who)) }
    if in_order.size < lowest.size {
      expect round.outcome == :deadlocked(lowest)
      break
    }

    winner = in_order[0]
    expect round.outcome == :filled(winner, lowest)
    listed.push(winner)
    var total = ratio(0, 1), loads = List<Text>()
    for edit voter in voters {
      if voter.approves[winner] and voter.load.is_below(best[0].1) { voter.load = best[0].1 }
      total = total.plus(voter.load)
    }

    for at, paper in papers {
      loads.grow_by(paper.copies, count.loads.of_tier(count.loads.tiers[at]).text())
    }

    expect loads == voters.map(voter => voter.load.shown())
    expect total == ratio(listed.size, 1)
  }

  expect count.is_over()
}

test "every round matches the model" (papers: Papers, rules: Rules) {
  for variation in variations(rules) { check_against_model(papers, variation) }
}

// Returns each round's outcome, the contenders' levels and the loads afterward.
fn history_of(take election: Election) -> List<(Outcome, List<Text>, List<Text>)> {
  var count = Count(election), history = List<(Outcome, List<Text>, List<Text>)>()
  while not count.is_over() {
    round = count.next_round()
    history.push(
      (
        round.outcome,
        round.contenders.map(one => "{one.candidate}: {round.loads_before.of_level(one.level)}"),
        count.loads.tiers.map(tier => count.loads.of_tier(tier).text()),
      )
    )
  }

  history
}

test "a withdrawal counts as if the name had been on no ballot" (papers: Papers, rules: Rules) {
  for variation in variations(rules) {
    var struck = copy papers
    for edit paper in struck {
      for who in variation.withdrawn { paper.approves[who] = false }
    }

    expect history_of(election_under(variation, papers))
      == history_of(election_under(Rules { ..variation, withdrawn: [] }, struck))
  }
}

fn list_of(take election: Election) -> List<Size> {
  var count = Count(election)
  count.finish()
  count.outcomes.filter_map(outcome => outcome.winner())
}

test "the order of the ballots and of the names doesn't matter" (papers: Papers) {
  mirrored = papers.reversed().map(paper => {
    var approves = paper.approves
    approves.reverse()
    Paper { ..paper, approves }
  })

  expect list_of(election_of(papers, [3, 0, 4, 1, 2]))
    == list_of(election_of(mirrored, [1, 4, 0, 3, 2])).map(who => Size(4 - who))
}

// This is proportional justified representation, for each top part of a list with no reservations.
test "voters who agree get their share of the top positions" (papers: Papers) {
  list = list_of(election_of(papers, [0, 1, 2, 3, 4]))
  everyone = papers.sum(paper => paper.copies)
  for subset in 1..(1 << papers.size) {
    group =
      chosen(List.filled_by(papers.size, at => ((subset >> at) & 1) == 1)).map(at => papers[at])
    agreed = [0, 1, 2, 3, 4].count(who => group.all(paper => paper.approves[who]))
    for top in 1..=candidate_count {
      share = top * group.sum(paper => paper.copies) / everyone
      got = list.first_items(top).count(who => group.any(paper => paper.approves[who]))
      expect got >= min(share, agreed)
    }
  }
}
