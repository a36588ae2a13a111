// The count: one round for each position, which goes to the contender with the lowest level.
part proofs/count

import ./election { Candidate, Election, Quota, can_be_counted, fixed_are_sound }
import ./loads {
  Level, Loads, Support, adds_one_unit, no_support_means_no_approvals, regroup, support_is_bounded,
}
import ./quotas {
  Demand, Progress, Reserved, Schedule, Unmet, asks_in, can_be_met, is_credited, is_needed, is_open,
  may_take, needs_fit,
}

// An eligible candidate in one round.
pub data Contender { candidate: Candidate, support: Support, level: Level }

// What became of a position. `lowest` has all who share the lowest level, so two or more are a tie.
pub type Outcome =
  | filled(winner: Candidate, lowest: List<Candidate>)
  | deadlocked(lowest: List<Candidate>)  // The tiebreak doesn't settle the tie, so the count stops.
  | vacant                               // Nobody is eligible, but the count goes on.
  | exhausted                            // Nobody is left for this position, or for any later one.

pub fn Outcome.winner(self) -> Candidate? {
  if self is :filled(winner, _) { winner } else { none }
}

pub data Round {
  position: Int,
  loads_before: Loads,  // what the contenders' levels were solved for
  hold: Demand?,        // why the position is held, if it is
  contenders: List<Contender>,
  outcome: Outcome,
}

pub type Count {
  pub readonly election: Election,
  pub readonly loads: Loads,
  pub readonly outcomes: List<Outcome> = [],     // for each position so far
  pub readonly held_for: List<List<Size>> = [],  // the groups, if any, for each of those
  progress: List<Progress>,                      // for each group
  schedule: Schedule,
}
  claim @loads.tiers.size == @election.ballots.size
  claim can_be_counted(@election.ballots, @election.names.size)

  // The voters' loads add up exactly to the number of positions filled.
  claim @loads.adds_up_to(@election.ballots, @outcomes.count(outcome => outcome is :filled(_, _)))

  // Nobody is listed twice.
  claim every at, outcome in @outcomes {
    if outcome is :filled(winner, _) { not lists(@outcomes[..at], winner) }
  }

  // Nobody is listed without an approval.
  claim every outcome in @outcomes {
    if outcome is :filled(winner, _) { @election.is_eligible(winner) }
  }

  // Nobody is listed after withdrawing, or in a position that's reserved or fixed for others. A
  // fixed name is listed in no other position.
  claim every at, outcome in @outcomes {
    if outcome is :filled(winner, _) { @election.spec_allows(winner, at + 1) }
  }

  // Each fixed position that the count has reached has its name, and the count isn't given up with
  // one still to come.
  claim has_fixed_names(@election, @outcomes)
  claim if @outcomes.last() is some(:exhausted) {
    every one in @election.fixed { one.position <= @outcomes.size }
  }

  // The count never goes on past the last position, or past a tie that isn't settled.
  claim @outcomes.size <= @election.positions
  claim every at, outcome in @outcomes {
    if outcome is :deadlocked(_) | :exhausted { at == @outcomes.size - 1 }
  }

  // It only stops at a tie of two or more, of whom the tiebreak leaves someone out.
  claim every outcome in @outcomes {
    if outcome is :deadlocked(tied) {
      tied.size >= 2 and any candidate in tied { not @election.tiebreak.has(candidate) }
    }
  }

  // A position is only left vacant if nobody could take it.
  claim every at, outcome in @outcomes, candidate in 0..@election.names.size {
    if outcome is :vacant {
      not could_take(@election, @outcomes[..at], candidate, at + 1)
    }
  }

  // The rest of the list is only given up if nobody is left for any position.
  claim if @outcomes.last() is some(:exhausted) {
    every candidate in 0..@election.names.size { not is_standing(@election, @outcomes, candidate) }
  }

  claim @held_for.size == @outcomes.size
  claim @schedule.asks == asks_in(@election)
  claim @schedule.reservations == @election.reservations and @schedule.fixed == @election.fixed
  claim can_be_met(@election) and is_progress(@progress, @election, @outcomes)
  claim is_on_course(@election, @outcomes, @progress)

spec fn lists(outcomes: [Outcome], candidate: Candidate) -> Bool {
  any outcome in outcomes { outcome is :filled(winner, _) and winner == candidate }
}

spec fn has_fixed_names(election: Election, outcomes: [Outcome]) -> Bool {
  every one in election.fixed {
    if 1 <= one.position <= outcomes.size {
      outcomes[one.position - 1] is :filled(winner, _) and winner == one.candidate
    }
  }
}

// The candidate has an approval, hasn't withdrawn and isn't listed yet.
spec fn is_standing(election: Election, earlier: [Outcome], candidate: Candidate) -> Bool {
  candidate < election.names.size
    and not lists(earlier, candidate)
    and not election.withdrawn.has(candidate)
    and any ballot in election.ballots { ballot.approved.has(candidate) }
}

// The candidate is standing, and isn't fixed.
spec fn is_left(election: Election, earlier: [Outcome], candidate: Candidate) -> Bool {
  is_standing(election, earlier, candidate) and not election.is_name_fixed(candidate)
}

spec fn could_take(
  election: Election,
  earlier: [Outcome],
  candidate: Candidate,
  position: Int,
) -> Bool {
  is_standing(election, earlier, candidate) and election.spec_allows(candidate, position)
}

// The members who are listed, apart from fixed names, which the quotas count from the start.
spec fn unfixed_listed_among(members: [Candidate], election: Election, outcomes: [Outcome]) -> Int {
  members.count(member => lists(outcomes, member) and not election.is_name_fixed(member))
}

// The members who are eligible, and are neither listed nor fixed.
spec fn left_among(members: [Candidate], election: Election, outcomes: [Outcome]) -> Int {
  members.count(
    member => election.is_eligible(member)
      and not lists(outcomes, member)
      and not election.is_name_fixed(member)
  )
}

// Each group's fixed, listed and left members are counted correctly.
spec fn is_progress(progress: [Progress], election: Election, outcomes: [Outcome]) -> Bool {
  progress.size == election.groups.size and every at, group in election.groups {
    progress[at].fixed == group.members.count(member => election.is_name_fixed(member))
      and progress[at].listed == unfixed_listed_among(group.members, election, outcomes)
      and progress[at].left == left_among(group.members, election, outcomes)
  }
}

// These positions have K of the quota's group, or else every member who has an approval and hasn't
// withdrawn.
pub spec fn meets(outcomes: [Outcome], election: Election, quota: Quota) -> Bool {
  group = election.groups.get(quota.group) else return false
  group.members.count(member => lists(outcomes, member)) >= quota.least
    or every member in group.members {
      if election.is_eligible(member) { lists(outcomes, member) }
    }
}

// Unless the count has stopped at a tie, the quotas that it has passed are met, and there's room
// for the rest.
spec fn is_on_course(election: Election, outcomes: [Outcome], progress: [Progress]) -> Bool {
  outcomes.last() is some(:deadlocked(_))
    or ((outcomes.last() is some(:exhausted) or needs_fit(election, progress, outcomes.size + 1))
      and every quota in election.quotas {
        if quota.top <= outcomes.size { meets(outcomes[..quota.top], election, quota) }
      })
}

// The next position is held just as the quotas' rule says.
spec fn Count.has_hold(self, hold: Demand?) -> Bool {
  position = @outcomes.size + 1
  demand = hold else return every candidate in 0..@election.names.size {
    if is_left(@election, @outcomes, candidate) {
      may_take(@election, @progress, candidate, position)
    }
  }

  is_open(@election.reservations, @election.fixed, position)
    and @schedule.is_first(:full, demand, position, @progress)
    and @schedule.slack(position, @progress, demand.top) == 0
    and any candidate in 0..@election.names.size {
      is_left(@election, @outcomes, candidate)
        and not is_needed(@election, @progress, candidate, position, demand.top)
    }
}

// The candidate is eligible for the next position, under its hold if it has one.
spec fn Count.may_contend(self, candidate: Candidate, hold: Demand?) -> Bool {
  could_take(@election, @outcomes, candidate, @outcomes.size + 1)
    and if hold is some(demand) {
      is_needed(@election, @progress, candidate, @outcomes.size + 1, demand.top)
    }
}

// These are all the eligible candidates, once each, with the levels that they would reach.
spec fn Count.has_contenders(self, contenders: [Contender], hold: Demand?) -> Bool {
  (every candidate in 0..@election.names.size {
    if @may_contend(candidate, hold) {
      any contender in contenders { contender.candidate == candidate }
    }
  })
    and (every contender in contenders {
      @may_contend(contender.candidate, hold)
        and @loads.is_level(@election.ballots, contender.candidate, contender.level)
    })
    and is_in_order(contenders)
}

spec fn is_in_order(contenders: [Contender]) -> Bool {
  every later in 0..contenders.size, at in 0..later {
    contenders[at].candidate < contenders[later].candidate
  }
}

spec fn is_lowest(level: Level, contenders: [Contender]) -> Bool {
  every other in contenders { level.is_at_most(other.level) }
}

// These are just the contenders with the lowest level, once each.
spec fn are_lowest(lowest: [Candidate], contenders: [Contender]) -> Bool {
  lowest.size > 0
    and (every contender in contenders {
      lowest.has(contender.candidate) == is_lowest(contender.level, contenders)
    })
    and (every candidate in lowest {
      any contender in contenders { contender.candidate == candidate }
    })
    and every later in 0..lowest.size, at in 0..later { lowest[at] < lowest[later] }
}

spec fn can_settle(lowest: [Candidate], tiebreak: [Candidate]) -> Bool {
  lowest.size == 1 or every candidate in lowest { tiebreak.has(candidate) }
}

// The winner is alone at the lowest level, or the tiebreak has none of the others any earlier.
spec fn prevails(winner: Candidate, lowest: [Candidate], tiebreak: [Candidate]) -> Bool {
  lowest.has(winner)
    and (lowest.size == 1 or any at, candidate in tiebreak {
      candidate == winner and every earlier in tiebreak[..at] { not lowest.has(earlier) }
    })
}

// The outcome is the one that the rules give for these contenders.
spec fn Outcome.follows_from(
  self,
  election: Election,
  position: Int,
  contenders: [Contender],
) -> Bool {
  is_reserved = any reservation in election.reservations { reservation.positions.has(position) }
  is_fixed_later = any one in election.fixed { one.position > position }
  match self {
    :filled(winner, lowest) => are_lowest(lowest, contenders)
      and can_settle(lowest, election.tiebreak)
      and prevails(winner, lowest, election.tiebreak)
    :deadlocked(lowest) =>
      are_lowest(lowest, contenders) and not can_settle(lowest, election.tiebreak)
    :vacant => contenders.size == 0 and (is_reserved or is_fixed_later)
    :exhausted => contenders.size == 0 and not is_reserved and not is_fixed_later
  }
}

pub fn Count.new(take election: Election) -> Count {
  proved require can_be_counted(election.ballots, election.names.size)
  proved require can_be_met(election)
  claim result.election == old election and result.outcomes.is_empty()

  loads = Loads(election.ballots)
  progress = quotas.first_progress(election)
  proof quotas.needs_fit_at_first(election, progress)
  reserved = Frozen.of(Reserved(election.reservations, election.groups.size))
  schedule = Schedule(election.quotas, election.groups, reserved, election.fixed)
  Count { election, loads, progress, schedule }
}

pub fn Count.is_over(self) -> Bool {
  claim result
    == (@outcomes.size == @election.positions
      or any outcome in @outcomes { outcome is :deadlocked(_) | :exhausted })

  // Short of an unsettled tie, the count never stops while a position could still be filled.
  claim if result and @outcomes.last() is not some(:deadlocked(_)) {
    every position in @outcomes.size + 1
      ..=@election.positions, candidate in 0..@election.names.size {
        not could_take(@election, @outcomes, candidate, position)
      }
  }

  @outcomes.size >= @election.positions or @outcomes.last() is some(:deadlocked(_) | :exhausted)
}

// Unless the count stops at a tie, each quota's top N has at least K members, or else every member
// who has an approval and hasn't withdrawn.
pub proof fn every_quota_is_met(count: Count) {
  require count.is_over(), count.outcomes.last() is not some(:deadlocked(_))
  claim every quota in count.election.quotas {
    meets(count.outcomes[..min(quota.top, count.outcomes.size)], count.election, quota)
  }
}

// Unless the count stops at a tie before it, each fixed name is listed at its position, and nowhere
// else.
pub proof fn every_fixed_name_is_in_place(count: Count) {
  require count.is_over()
  claim every one in count.election.fixed {
    if one.position > count.outcomes.size {
      count.outcomes.last() is some(:deadlocked(_))
    } else {
      count.outcomes[one.position - 1].winner() == one.candidate
    }
  }

  claim every one in count.election.fixed, at, outcome in count.outcomes {
    if outcome.winner() == one.candidate { at + 1 == one.position }
  }
}

spec fn eligible_members(election: Election, quota: Quota) -> Int {
  group = election.groups.get(quota.group) else return 0
  group.members.count(member => election.is_eligible(member))
}

// Returns just the quotas whose groups have fewer than K eligible members, fixed ones included.
pub fn Count.unmet_quotas(self) -> List<Unmet> {
  claim every one in result {
    @election.quotas.has(one.quota)
      and one.eligible == eligible_members(@election, one.quota)
      and one.eligible < one.quota.least
  }

  claim every quota in @election.quotas {
    if eligible_members(@election, quota) < quota.least {
      any one in result { one.quota == quota }
    }
  }

  prove every at, group in @election.groups {
    @progress[at].eligible() == group.members.count(member => @election.is_eligible(member))
  } by {
    eligible_add_up(group.members, @election, @outcomes)
  }

  quotas.unmet(@election.quotas, @progress)
}

fn Count.is_listed(self, candidate: Candidate) -> Bool {
  claim result == lists(@outcomes, candidate)

  @outcomes.any(outcome => outcome.winner() == candidate)
}

fn Count.contenders(self) -> List<Contender> {
  claim @has_contenders(result, none)

  position = @outcomes.size + 1
  reservation = @election.reservation_at(position)
  var contenders = List<Contender>()
  for candidate, support in @loads.tally(@election.ballots, @election.names.size) {
    invariant every contender in contenders {
      contender.candidate < candidate
        and @may_contend(contender.candidate, none)
        and @loads.is_level(@election.ballots, contender.candidate, contender.level)
    }

    proof no_support_means_no_approvals(@loads, @election.ballots, candidate, support)
    if @is_listed(candidate) or not @election.allows(candidate, position, reservation) { continue }
    proof support_is_bounded(@loads, @election.ballots, candidate, support)
    level = @loads.solve(support) else continue
    proof regroup(@loads, @election.ballots, candidate, support, level)
    contenders.push(Contender { candidate, support, level })
  }

  contenders
}

// Returns why the next position is held, if it is, and those of the contenders who aren't shut out.
fn Count.apply_quotas(self, take contenders: List<Contender>) -> (Demand?, List<Contender>) {
  proved require not @is_over() and @has_contenders(contenders, none)
  claim never panics
  claim @has_hold(result.0) and @has_contenders(result.1, result.0)
  claim result.0 is none or not result.1.is_empty()
  claim every contender in result.1 {
    may_take(@election, @progress, contender.candidate, @outcomes.size + 1)
  }

  position = @outcomes.size + 1
  if @election.quotas.is_empty()
      or @election.reservation_at(position) is not none
      or @election.is_position_fixed(position) {
    return (none, contenders)
  }

  demand = @schedule.first_crowded(:full, position, @progress) else return (none, contenders)
  groups = demand.groups()
  members = contenders.filter(one => quotas.is_in_any(@election, groups, one.candidate))
  prove every one in contenders {
    quotas.is_in_any(@election, groups, one.candidate)
      == is_needed(@election, @progress, one.candidate, position, demand.top)
  }

  prove every one in contenders { is_left(@election, @outcomes, one.candidate) }
  prove members.size == contenders.size
    or any one in contenders { not quotas.is_in_any(@election, groups, one.candidate) }
  proof needed_may_take(self, demand)
  proof someone_is_needed(self, demand)
  if members.size == contenders.size { (none, contenders) } else { (demand, members) }
}

fn lowest_level(contenders: [Contender]) -> Level? {
  claim (result is none) == contenders.is_empty()
  claim if result is some(level) {
    is_lowest(level, contenders) and any contender in contenders { contender.level == level }
  }

  var lowest = (try contenders.first()).level
  for contender in contenders {
    if contender.level.compare(lowest) < 0 { lowest = contender.level }
  }

  lowest
}

// Returns the winner among those with the lowest level. An order can't settle a tie unless it
// names all who are in it.
fn settle(lowest: [Candidate], tiebreak: [Candidate]) -> Candidate? {
  require not lowest.is_empty()
  claim (result is not none) == can_settle(lowest, tiebreak)
  claim if result is some(winner) { prevails(winner, lowest, tiebreak) }

  if lowest is [only] { return only }
  if not lowest.all(candidate => tiebreak.has(candidate)) { return none }
  tiebreak.first_where(candidate => lowest.has(candidate))
}

fn decide(election: Election, position: Int, contenders: [Contender]) -> Outcome {
  proved require is_in_order(contenders)
  claim result.follows_from(election, position, contenders)

  level = lowest_level(contenders) else {
    goes_on = election.reservation_at(position) is not none or election.is_any_fixed_after(position)
    return if goes_on { :vacant } else { :exhausted }
  }

  proof lowest_are_equal(level, contenders)
  lowest = contenders
    .filter(contender => contender.level.compare(level) == 0)
    .map(contender => contender.candidate)
  winner = settle(lowest, election.tiebreak) else return :deadlocked(lowest)
  :filled(winner, lowest)
}

// Decides the next position.
pub fn Count.next_round(edit self) -> Round {
  require not @is_over()
  proved require not @is_over()
  claim terminates
  claim never panics except ["deep recursion"]  // big.Nat multiplies by halves.
  claim @election == old @election and @outcomes == old @outcomes + [result.outcome]
  claim result.position == @outcomes.size and result.loads_before == old @loads

  // The position goes to the eligible candidate with the lowest resulting load. The outcome names
  // all who tie for it, and only the tiebreak chooses among them.
  claim (old self).has_hold(result.hold)
    and (old self).has_contenders(result.contenders, result.hold)
  claim result.outcome.follows_from(@election, result.position, result.contenders)

  // The winner's supporters are brought up to the winner's level.
  claim if result.outcome is :filled(winner, _) {
    any contender in result.contenders {
      contender.candidate == winner
        and @loads.is_raised(old @loads, @election.ballots, winner, contender.level)
    }
  } else {
    @loads == old @loads
  }

  // No voter's load goes down, and it only goes up for a winner whom that voter approved.
  claim every at, ballot in @election.ballots {
    before = (old @loads).load_at(at) * @loads.denominator.value()
    after = @loads.load_at(at) * (old @loads).denominator.value()
    is_supporter = result.outcome is :filled(winner, _) and ballot.approved.has(winner)
    after >= before and (is_supporter or after == before)
  }

  position = @outcomes.size + 1
  loads_before = copy @loads
  (hold, contenders) = @apply_quotas(@contenders())
  outcome = decide(@election, position, contenders)
  spec before = self
  if outcome.winner() is some(winner) {
    chosen = contenders.first_where(contender => contender.candidate == winner)
      else panic("the winner is a contender")
    if not @election.is_position_fixed(position) {
      quotas.credit(edit @progress, @election.groups, winner)
    }

    @loads.raise(@election.ballots, winner, chosen.level)
    proof adds_one_unit(
      loads_before,
      @loads,
      @election.ballots,
      winner,
      chosen.level,
      @outcomes.count(earlier => earlier is :filled(_, _)),
    )
  }

  proof fixed_name_wins(before, contenders, hold, outcome)
  proof stays_on_course(@election, @outcomes, before.progress, outcome, @progress)
  @outcomes.push(outcome)
  @held_for.push(if hold is some(demand) { demand.groups() } else { [] })
  Round { position, loads_before, hold, contenders, outcome }
}

// Decides all the positions that are left.
pub fn Count.finish(edit self) {
  claim terminates
  claim never panics except ["deep recursion"]
  claim @is_over() and @election == old @election

  while not @is_over() {
    decreases @election.positions - @outcomes.size

    _ = @next_round()
  }
}
