// Checks the count against a slow model that's written from the spec's words, and against what
// voters are promised. The model keeps a fraction for each voter, and shares no code with the
// count.
import ./count { Count, Outcome }
import ./election_file
import ./election { Ballot, Election, Fixed, Group, Quota, Reservation, Wording }

// Small numbers make ties and overlaps common, and keep the model's fractions within an Int.
const candidate_count = 5
type Who = Int where 0 <= it < candidate_count
type Copies = Int where 1 <= it <= 3
type Paper { copies: Copies, approves: [Bool; 5] }
type Papers = List<Paper> where it.size <= 8
type GroupNumber = Int where 0 <= it < 3

type Position = Int where 1 <= it <= 6
type Least = Int where 1 <= it <= 3
type Target { group: GroupNumber, least: Least, top: Position }

type Rules {
  withdrawn: List<Who>,
  members: [[Bool; 5]; 3],          // of each group
  reserved_for: [GroupNumber?; 6],  // each position
  fixed: [Who?; 5],                 // at each position, up to the number of candidates
  quotas: List<Target>,
  tiebreak: List<Who>,
}

fn chosen(marks: [Bool]) -> List<Size> {
  var found = List<Size>()
  for at, is_marked in marks {
    if is_marked { found.push(at) }
  }

  found
}

fn election_of(papers: [Paper], take tiebreak: List<Size>) -> Election {
  Election {
    names: ["A", "B", "C", "D", "E"],
    positions: 6,
    ballots: papers.map(paper => Ballot { voters: paper.copies, approved: chosen(paper.approves) }),
    tiebreak,
  }
}

fn once_each(some_of_them: [Who]) -> List<Size> {
  Set.of(some_of_them.map(who => Size(who))).keys()
}

fn Rules.wording(self, group: Size) -> Wording {
  Wording { name: "group {group}", member_order: chosen(@members[group]) }
}

fn election_under(rules: Rules, papers: [Paper]) -> Election {
  var election = election_of(papers, once_each(rules.tiebreak))
  election.withdrawn = once_each(rules.withdrawn)
  for group, members in rules.members {
    election.reservations.push(Reservation {
      positions: chosen(rules.reserved_for.map(owner => owner == group)).map(at => at + 1),
      group,
      wording: rules.wording(group),
    })

    election.groups.push(Group { members: chosen(members) })
  }

  for at, holder in rules.fixed {
    if holder is some(who) {
      election.fixed.push(Fixed { position: at + 1, candidate: who })
    }
  }

  election.quotas = rules.quotas.map(one => Quota {
    least: one.least,
    top: one.top,
    group: one.group,
    wording: Frozen.of(rules.wording(one.group)),
  })

  election
}

fn Rules.fixed_at(self, position: Int) -> Who? { @fixed.get(position - 1) else none }

fn Rules.room(self, position: Int, top: Int) -> Int {
  chosen(@reserved_for.map(owner => owner is none))
    .count(at => position <= at + 1 <= top and @fixed_at(at + 1) is none)
}

// Returns how many of the quota's members are fixed from the position through its N.
fn Rules.fixed_for(self, quota: Target, position: Int) -> Int {
  [1, 2, 3, 4, 5].count(
    at => position <= at <= quota.top and @fixed_at(at) is some(who) and @members[quota.group][who]
  )
}

// Returns how many positions are reserved for the quota's group, from the position through its N.
fn Rules.reserved_in(self, quota: Target, position: Int) -> Int {
  chosen(@reserved_for.map(owner => owner == quota.group))
    .count(at => position <= at + 1 <= quota.top)
}

// Returns the group's members who have an approval and haven't withdrawn.
fn Rules.eligible(self, group: GroupNumber, papers: [Paper]) -> List<Size> {
  chosen(@members[group])
    .filter(who => not @withdrawn.has(who) and papers.any(paper => paper.approves[who]))
}

// Returns true if so many members are fixed past its N that no list could meet the quota.
fn Rules.starves(self, quota: Target, papers: [Paper]) -> Bool {
  eligible = @eligible(quota.group, papers)
  within_reach = eligible.count(who => not @fixed[min(quota.top, 5)..].has(who))
  within_reach < min(quota.least, eligible.size)
}

// Returns how many more open positions the top would need, with every K taken in full.
fn Rules.excess(self, top: Int) -> Int {
  earlier = @quotas.filter(one => one.top <= top)
  needs = [0, 1, 2].map(
    group => earlier
        .filter(one => one.group == group)
        .map(one => max(one.least - @fixed_for(one, 1) - @reserved_in(one, 1), 0))
        .max()
      else 0
  )
  needs.sum() - @room(1, top)
}

// Returns the smallest N for which the quotas ask too much.
fn Rules.overdemand(self) -> Int? { [1, 2, 3, 4, 5, 6].first_where(top => @excess(top) > 0) }

// Leaves out each quota that a file would be refused for.
fn Rules.acceptable(self) -> Rules {
  var rules = Rules { ..self, quotas: [] }
  for quota in @quotas {
    if rules.quotas.any(one => one.group == quota.group and one.top == quota.top) { continue }
    rules.quotas.push(quota)
    if rules.overdemand() is not none { _ = rules.quotas.pop() }
  }

  rules
}

// Fixes those of the drawn names that a file wouldn't be refused for.
fn Rules.fixing(self, drawn: [Who?], papers: [Paper]) -> Rules {
  var rules = copy self
  for at, holder in drawn {
    who = holder else continue
    if @reserved_for[at] is not none or rules.fixed.has(who) { continue }
    if @withdrawn.has(who) or not papers.any(paper => paper.approves[who]) { continue }
    rules.fixed[at] = who
    if rules.overdemand() is not none or @quotas.any(quota => rules.starves(quota, papers)) {
      rules.fixed[at] = none
    }
  }

  rules
}

// Few drawn rules would let a count get far, so each is also tried with fewer withdrawals, and with
// a full tiebreak. It's tried with no quotas too, and with no reservations to crowd them out. All
// of those are tried with and without fixed names.
fn variations(drawn: Rules, papers: [Paper]) -> List<Rules> {
  unfixed = Rules { ..drawn, fixed: [none; 5] }
  var all = List<Rules>()
  for rules in [
    unfixed.acceptable(),
    Rules { ..unfixed, quotas: [] },
    Rules { ..unfixed, reserved_for: [none; 6] }.acceptable(),
  ] {
    for most in [0, 1, 2, rules.withdrawn.size] {
      withdrawn = copy rules.withdrawn.first_items(most)
      all.push_unique(Rules { ..rules, withdrawn })
      all.push_unique(Rules { ..rules, withdrawn, tiebreak: rules.tiebreak + [3, 0, 4, 1, 2] })
    }
  }

  for rules in copy all { all.push_unique(rules.fixing(drawn.fixed, papers)) }
  all
}

type Ratio { top: Int, bottom: Int }

fn ratio(top: Int, bottom: Int) -> Ratio {
  Ratio { top: top / top.gcd(bottom), bottom: bottom / top.gcd(bottom) }
}

fn Ratio.plus(self, other: Ratio) -> Ratio {
  ratio(@top * other.bottom + other.top * @bottom, @bottom * other.bottom)
}

fn Ratio.is_below(self, other: Ratio) -> Bool { @top * other.bottom < other.top * @bottom }

fn Ratio.shown(self) -> Text {
  if @bottom == 1 { "{@top}" } else { "{@top}/{@bottom}" }
}

type Voter { approves: [Bool; 5], load: Ratio }

// Pours one unit over the supporters, least loaded first, until it reaches no more of them.
fn poured_level(voters: [Voter], candidate: Int) -> Ratio? {
  var loads = voters.filter(voter => voter.approves[candidate]).map(voter => voter.load)
  loads.sort_with((a, b) => a.is_below(b))
  var total = ratio(1, 1), level: Ratio? = none
  for at, load in loads {
    if level is some(reached) and reached.is_below(load) { break }
    total = total.plus(load)
    level = ratio(total.top, total.bottom * (at + 1))
  }

  level
}

// Returns the N, each group's need and the room, if the needs add up to the room at some N.
fn Rules.pinch(self, list: [Size?], left: [Size]) -> (Int, List<Int>, Int)? {
  position = list.size + 1
  for top in @quotas.map(quota => Int(quota.top)).filter(top => top >= position).sorted() {
    var needs: List<Int> = [0, 0, 0]
    for quota in @quotas.filter(quota => quota.top <= top) {
      members = @members[quota.group]
      found = list.first_items(quota.top).count(holder => holder is some(who) and members[who])
      lacking =
        min(quota.least - found - @fixed_for(quota, position), left.count(who => members[who]))
      needs[quota.group] = max(needs[quota.group], lacking - @reserved_in(quota, position))
    }

    if needs.sum() == @room(position, top) { return (top, needs, needs.sum()) }
  }

  none
}

// The model's own count.
type Model {
  rules: Rules,
  papers: List<Paper>,
  voters: List<Voter>,
  list: List<Size?> = [],  // who has each position so far, or none if it's vacant
}

fn Model.new(take rules: Rules, papers: [Paper]) -> Model {
  voters = papers.flat_map(paper => List.filled(paper.copies, Voter {
    approves: paper.approves,
    load: ratio(0, 1),
  }))

  Model { rules, papers, voters }
}

fn Model.is_listed(self, who: Size) -> Bool { @list.has(who) }

// These two are about the next position.
fn Model.reserved_for(self) -> GroupNumber? { @rules.reserved_for[@list.size] }
fn Model.fixed_here(self) -> Who? { @rules.fixed_at(@list.size + 1) }

// Returns those who could take an open position.
fn Model.left(self) -> List<Size> {
  List
    .filled_by(candidate_count, who => Size(who))
    .filter(
      who => not @is_listed(who)
        and not @rules.withdrawn.has(who)
        and not @rules.fixed.has(who)
        and @papers.any(paper => paper.approves[who])
    )
}

// The N, needs and room of a held position, the groups that it's held for, and who can't contend.
type Hold { pinch: (Int, List<Int>, Int), groups: List<Size>, shut_out: List<Size> }

fn Model.hold(self) -> Hold? {
  if @reserved_for() is not none or @fixed_here() is not none { return none }
  pinch = try @rules.pinch(@list, @left())
  groups = chosen(pinch.1.map(need => need > 0))
  shut_out = @left().filter(who => not groups.any(group => @rules.members[group][who]))
  if shut_out.is_empty() { none } else { Hold { pinch, groups, shut_out } }
}

// Returns each contender for the next position, with the level that they would reach.
fn Model.levels(self, hold: Hold?) -> List<(Size, Ratio)> {
  var levels = List<(Size, Ratio)>()
  for candidate in 0..candidate_count {
    if @is_listed(candidate) or @rules.withdrawn.has(candidate) { continue }
    if @reserved_for() is some(group) and not @rules.members[group][candidate] { continue }
    if hold is some(held) and held.shut_out.has(candidate) { continue }
    if @fixed_here() is some(who) and who != candidate { continue }
    if @fixed_here() is none and @rules.fixed.has(candidate) { continue }
    if poured_level(@voters, candidate) is some(level) { levels.push((candidate, level)) }
  }

  levels
}

fn Model.outcome(self, levels: [(Size, Ratio)]) -> Outcome {
  lowest = levels.filter(one => not levels.any(other => other.1.is_below(one.1))).map(one => one.0)
  if lowest.is_empty() {
    has_fixed_to_come = @rules.fixed.any(holder => holder is some(who) and not @is_listed(who))
    return if @reserved_for() is not none or has_fixed_to_come { :vacant } else { :exhausted }
  }

  in_order = if lowest.size == 1 {
    lowest
  } else {
    once_each(@rules.tiebreak).filter(who => lowest.has(who))
  }

  if in_order.size < lowest.size { :deadlocked(lowest) } else { :filled(in_order[0], lowest) }
}

// Lists the winner, and brings the winner's supporters up to their level.
fn Model.fill(edit self, winner: Size) {
  level = poured_level(@voters, winner) else panic("a winner has supporters")
  for edit voter in @voters {
    if voter.approves[winner] and voter.load.is_below(level) { voter.load = level }
  }

  @list.push(winner)
}

// Runs the count's next round, and returns the outcome that it has to share with the model.
fn expect_same_round(edit count: Count, model: Model) -> Outcome {
  round = count.next_round()
  hold = model.hold()
  expect round.hold.map(demand => (demand.top, demand.needs, demand.room)) == hold?.pinch
  expect count.held_for[model.list.size] == (hold?.groups else [])

  levels = model.levels(hold)
  expect round.contenders.map(one => (one.candidate, round.loads_before.of_level(one.level).text()))
    == levels.map(one => (one.0, one.1.shown()))

  outcome = model.outcome(levels)
  expect round.outcome == outcome
  outcome
}

// Each voter has the model's load, and the loads add up to the number of positions filled.
fn expect_same_loads(count: Count, model: Model) {
  var loads = List<Text>(), total = ratio(0, 1)
  for at, paper in model.papers {
    loads.grow_by(paper.copies, count.loads.of_tier(count.loads.tiers[at]).text())
  }

  for voter in model.voters { total = total.plus(voter.load) }
  expect loads == model.voters.map(voter => voter.load.shown())
  expect total == ratio(model.list.count(holder => holder is not none), 1)
}

fn check_against_model(papers: [Paper], rules: Rules) {
  var count = Count(election_under(rules, papers)), model = Model(rules, papers)
  while model.list.size < rules.reserved_for.size {
    match expect_same_round(edit count, model) {
      :filled(winner, _) => model.fill(winner)
      :vacant => model.list.push(none)
      :deadlocked(_) | :exhausted => break
    }

    expect_same_loads(count, model)
  }

  expect count.is_over()
}

test "every round matches the model" (papers: Papers, rules: Rules) {
  for variation in variations(rules, papers) { check_against_model(papers, variation) }
}

// Returns each round's outcome, the contenders' levels and the loads afterward.
fn history_of(take election: Election) -> List<(Outcome, List<Text>, List<Text>)> {
  var count = Count(election), history = List<(Outcome, List<Text>, List<Text>)>()
  while not count.is_over() {
    round = count.next_round()
    history.push(
      (
        round.outcome,
        round.contenders.map(one => "{one.candidate}: {round.loads_before.of_level(one.level)}"),
        count.loads.tiers.map(tier => count.loads.of_tier(tier).text()),
      )
    )
  }

  history
}

test "a withdrawal counts as if the name had been on no ballot" (papers: Papers, rules: Rules) {
  for variation in variations(rules, papers) {
    var struck = copy papers
    for edit paper in struck {
      for who in variation.withdrawn { paper.approves[who] = false }
    }

    expect history_of(election_under(variation, papers))
      == history_of(election_under(Rules { ..variation, withdrawn: [] }, struck))
  }
}

fn list_of(take election: Election) -> List<Size> {
  var count = Count(election)
  count.finish()
  count.outcomes.filter_map(outcome => outcome.winner())
}

test "a file is refused just if its quotas ask too much" (drawn: Rules) {
  var rules = Rules { ..drawn, quotas: [], fixed: [none; 5] }, quota_lines = "", expected = ""
  for quota in drawn.quotas {
    if rules.quotas.any(one => one.group == quota.group and one.top == quota.top) { continue }
    rules.quotas.push(quota)
    quota_lines.add("quota {quota.least} in top {quota.top} for group {quota.group}:\n")
    if expected.is_empty() and rules.overdemand() is some(top) {
      expected = "{rules.quotas.size}: the quotas so far ask too much of the top {top}, "
        + "which has {rules.room(1, top).with_noun("open position")}"
    }

    var file = quota_lines + "positions: 6\ncandidates: A\n", refusal = ""
    for at, owner in drawn.reserved_for {
      if owner is some(group) { file.add("reserved {at + 1} for GROUP {group}:\n") }
    }

    _ = election_file.parse(file) catch mistake {
      refusal = "{mistake.line_number else 0}: {mistake.message}"
    }

    expect refusal == expected
  }
}

fn file_of(election: Election) -> Text {
  var file = "positions: {election.positions}\ncandidates: {election.names.join(", ")}\n"
  file.add("withdrawn: {election.names_of(election.withdrawn)}\n")
  file.add("tiebreak: {election.names_of(election.tiebreak)}\n")
  for one in election.ballots {
    file.add("{one.voters}: {election.names_of(one.approved)}\n")
  }

  for one in election.fixed {
    file.add("fixed {one.position}: {election.names[one.candidate]}\n")
  }

  for one in election.reservations {
    members = election.names_of(election.groups[one.group].members)
    for position in one.positions {
      file.add("reserved {position} for {one.wording.name}: {members}\n")
    }
  }

  for one in election.quotas {
    members = election.names_of(election.groups[one.group].members)
    file.add("quota {one.target()} for {one.wording.name}: {members}\n")
  }

  file
}

test "one more fixed name is refused just if it can't be honored, and by a fixed line" (
  papers: Papers,
  drawn: Rules,
  who: Who,
) {
  for rules in variations(drawn, papers) {
    for at, holder in rules.fixed {
      if holder is not none { continue }
      var more = copy rules, wanted: [Who?; 5] = [none; 5], is_refused = false
      more.fixed[at] = who
      wanted[at] = who
      file = file_of(election_under(more, papers))
      _ = election_file.parse(file) catch mistake {
        expect mistake.line_number is some(number) and file.lines()[number - 1].starts_with("fixed")
        is_refused = true
      }

      expect is_refused == (rules.fixing(wanted, papers) != more)
    }
  }
}

// Returns the number that follows some words in a message.
fn number_after(message: Str, words: Str) -> Int? {
  rest = try message.cut_text(words).1
  rest[..rest.skip(0, digits)].to_int()
}

const digits = ascii_set("0123456789")

test "a fixed line that's refused for lack of room leaves less of it in the top that's named" (
  drawn: Rules,
  order: [Who; 5],
) {
  papers = [Paper { copies: 1, approves: [true; 5] }]
  unfixed = Rules { ..drawn, withdrawn: [], fixed: [none; 5] }
  for start in [unfixed, Rules { ..unfixed, reserved_for: [none; 6] }] {
    // The names are fixed in the drawn order, whatever room they take.
    var rules = start.acceptable(), places = List<Size>()
    var file = file_of(election_under(rules, papers))
    lines_above = file.lines().size
    for who, at in order {
      if rules.fixed[at] is not none or rules.reserved_for[at] is not none { continue }
      rules.fixed[at] = who
      places.push(at)
      file.add("fixed {at + 1}: {"ABCDE"[who..who + 1]}\n")
      _ = election_file.parse(file) catch mistake {
        top = number_after(mistake.message, "too much of the top ") else continue
        blamed = places[(mistake.line_number else 0) - lines_above - 1]
        last_line = number_after(mistake.message, "up to line ") else panic("a fixed line says so")
        so_far = Rules {
          ..rules,
          quotas: rules.quotas[..rules.quotas.size - (lines_above - last_line)],
        }

        var without = copy so_far
        without.fixed[blamed] = none
        expect blamed + 1 <= top
        expect so_far.excess(top) > max(without.excess(top), 0)
      }
    }
  }
}

// The top N has K members, or else every member who has an approval and hasn't withdrawn.
fn Rules.is_met(self, quota: Target, papers: [Paper], outcomes: [Outcome]) -> Bool {
  eligible = @eligible(quota.group, papers)
  top = outcomes.first_items(quota.top).filter_map(outcome => outcome.winner())
  eligible.count(who => top.has(who)) >= min(quota.least, eligible.size)
}

fn outcomes_under(rules: Rules, papers: [Paper]) -> List<Outcome> {
  history_of(election_under(rules, papers)).map(round => round.0)
}

test "a count that doesn't stop at a tie meets every quota" (papers: Papers, drawn: Rules) {
  for rules in variations(drawn, papers) {
    outcomes = outcomes_under(rules, papers)
    if outcomes.last() is some(:deadlocked(_)) { continue }
    for quota in rules.quotas { expect rules.is_met(quota, papers, outcomes) }
  }
}

test "a fixed name is at its position and nowhere else, short of an earlier tie" (
  papers: Papers,
  drawn: Rules,
) {
  for rules in variations(drawn, papers) {
    outcomes = outcomes_under(rules, papers)
    for at, holder in rules.fixed {
      who = holder else continue
      is_cut_off = outcomes.first_items(at).any(outcome => outcome is :deadlocked(_))
      places = chosen(outcomes.map(outcome => outcome.winner() == who))
      expect places == if is_cut_off { [] } else { [at] }
    }
  }
}

// Returns sets of quotas that ask for just what the list has: one for each N, and one with them
// all.
fn Rules.only_just_met(self, outcomes: [Outcome]) -> List<List<Target>> {
  var all = List<Target>()
  for top in 1..=6 {
    listed = outcomes.first_items(top).filter_map(outcome => outcome.winner())
    for group, members in @members {
      if Least.of(listed.count(who => members[who])) is some(least) {
        all.push(Target { group, least, top })
      }
    }
  }

  List.filled_by(6, at => all.filter(quota => quota.top == at + 1)) + [all]
}

test "quotas that the list would meet anyway are accepted, and move nobody" (
  papers: Papers,
  drawn: Rules,
  group_of: [GroupNumber?; 5],
) {
  var members = [[false; 5]; 3]
  for who, owner in group_of {
    if owner is some(group) { members[group][who] = true }
  }

  for rules in variations(Rules { ..drawn, members }, papers) {
    free = outcomes_under(Rules { ..rules, quotas: [] }, papers)
    drawn_quotas = rules.quotas.filter(quota => rules.is_met(quota, papers, free))
    for quotas in [drawn_quotas] + rules.only_just_met(free) {
      election = election_file.parse(file_of(election_under(Rules { ..rules, quotas }, papers)))
      expect history_of(election).map(round => round.0.winner())
        == free.map(outcome => outcome.winner())
    }
  }
}

test "the order of the ballots and of the names doesn't matter" (papers: Papers) {
  mirrored = papers.reversed().map(paper => {
    var approves = paper.approves
    approves.reverse()
    Paper { ..paper, approves }
  })

  expect list_of(election_of(papers, [3, 0, 4, 1, 2]))
    == list_of(election_of(mirrored, [1, 4, 0, 3, 2])).map(who => Size(4 - who))
}

// This is proportional justified representation, for each top part of a list with no reservations.
test "voters who agree get their share of the top positions" (papers: Papers) {
  list = list_of(election_of(papers, [0, 1, 2, 3, 4]))
  everyone = papers.sum(paper => paper.copies)
  for subset in 1..(1 << papers.size) {
    group =
      chosen(List.filled_by(papers.size, at => ((subset >> at) & 1) == 1)).map(at => papers[at])
    agreed = [0, 1, 2, 3, 4].count(who => group.all(paper => paper.approves[who]))
    for top in 1..=candidate_count {
      share = top * group.sum(paper => paper.copies) / everyone
      got = list.first_items(top).count(who => group.any(paper => paper.approves[who]))
      expect got >= min(share, agreed)
    }
  }
}
