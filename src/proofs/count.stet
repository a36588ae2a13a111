part of count

// Lemmas about the order of levels.

// Given one of the lowest levels, the others are those that equal it.
proof fn lowest_are_equal(level: Level, contenders: [Contender]) {
  require is_lowest(level, contenders), any contender in contenders { contender.level == level }
  claim every contender in contenders {
    is_lowest(contender.level, contenders) == contender.level.is_at_most(level)
  }
}

// Lemmas about the quotas.

// Whoever is needed at the first N that has no room to spare is needed at all such N.
proof fn needed_may_take(count: Count, demand: Demand) {
  require count.schedule.is_first(demand, count.outcomes.size + 1, count.progress, 0)
  claim every candidate in 0..count.election.names.size {
    if is_needed(count.election, count.progress, candidate, demand.top) {
      may_take(count.election, count.progress, candidate, count.outcomes.size + 1)
    }
  }

  // The other such N all come later, and a group that has a need here still has one there.
  prove every candidate in 0..count.election.names.size, ask in count.schedule.asks {
    if demand.top <= ask.top and is_needed(count.election, count.progress, candidate, demand.top) {
      is_needed(count.election, count.progress, candidate, ask.top)
    }
  } by {
    quotas.stays_needed(count.election, count.progress, candidate, demand.top, ask.top)
  }
}

// A need is never more than the members who are left, so a held position always has a contender.
proof fn someone_is_needed(count: Count, demand: Demand) {
  require count.schedule.is_first(demand, count.outcomes.size + 1, count.progress, 0)
  require is_open(count.election.reservations, count.election.fixed, count.outcomes.size + 1)
  claim any candidate in 0..count.election.names.size { count.is_eligible(candidate, demand) }

  election = count.election
  quotas.some_group_has_a_need(election, count.progress, count.outcomes.size + 1, demand.top)
  if range_list(0, count.progress.size)
        .first_where(at => quotas.need_of(count.schedule.asks, count.progress, at, demand.top) > 0)
      is some(at) {
    count_range(
      election.groups[at].members,
      member => election.is_eligible(member) and not lists(count.outcomes, member),
    )
  }
}

proof fn winner_can_be_credited(count: Count, winner: Candidate) {
  require is_standing(count.election, count.outcomes, winner)
  claim every at, group in count.election.groups {
    count.progress[at].listed <= group.members.size
      and if group.members.has(winner) { count.progress[at].left > 0 }
  }
}

proof fn one_member_moves(
  members: [Candidate],
  election: Election,
  outcomes: [Outcome],
  outcome: Outcome,
) {
  require members.all_distinct(member => member)
  require if outcome is :filled(winner, _) { is_standing(election, outcomes, winner) }

  spec after = outcomes + [outcome]
  spec moved = if outcome is :filled(winner, _) and members.has(winner) { 1 } else { 0 }
  claim members.count(member => lists(after, member))
    == members.count(member => lists(outcomes, member)) + moved
  claim members.count(member => election.is_eligible(member) and not lists(after, member))
    == members.count(member => election.is_eligible(member) and not lists(outcomes, member)) - moved

  if members.last() is some(last) {
    one_member_moves(members[..members.size - 1], election, outcomes, outcome)
  }
}

proof fn stays_on_course(
  election: Election,
  outcomes: [Outcome],
  before: [Progress],
  outcome: Outcome,
  after: [Progress],
) {
  require can_be_met(election), can_be_counted(election.ballots, election.names.size)
  require is_progress(before, election, outcomes)
  require is_on_course(election, outcomes, before)
  require outcomes.last() is not some(:deadlocked(_) | :exhausted)
  require match outcome {
    :filled(winner, _) => is_standing(election, outcomes, winner)
      and may_take(election, before, winner, outcomes.size + 1)
      and is_credited(after, before, election.groups, winner)
    :deadlocked(_) => after == before
    :vacant =>
      after == before and not is_open(election.reservations, election.fixed, outcomes.size + 1)
    :exhausted => after == before and every candidate in 0..election.names.size {
      not is_standing(election, outcomes, candidate)
    }
  }

  spec longer = outcomes + [outcome]
  claim is_progress(after, election, longer) and is_on_course(election, longer, after)

  prove every at, group in election.groups {
    after[at].listed == group.members.count(member => lists(longer, member))
      and after[at].left
        == group.members.count(member => election.is_eligible(member) and not lists(longer, member))
  } by {
    one_member_moves(group.members, election, outcomes, outcome)
  }

  match outcome {
    :filled(winner, _) =>
      quotas.needs_fit_after_win(election, before, after, winner, outcomes.size + 1)
    :vacant => quotas.needs_fit_after_vacancy(election, before, outcomes.size + 1)
    :deadlocked(_) | :exhausted => {}
  }

  if outcome is not :deadlocked(_) {
    prove every quota in election.quotas {
      if quota.top == longer.size { meets(longer, election, quota) }
    } by {
      if outcome is not :exhausted {
        quotas.nothing_lacks_past_top(
          election,
          after,
          longer.size + 1,
          quotas.ask_of(quota, election.groups, election.fixed),
        )
      }
    }
  }
}

proof fn listed_were_eligible(members: [Candidate], election: Election, outcomes: [Outcome]) {
  require every outcome in outcomes {
    if outcome is :filled(winner, _) { election.is_eligible(winner) }
  }

  claim members.count(member => lists(outcomes, member))
      + members.count(member => election.is_eligible(member) and not lists(outcomes, member))
    == members.count(member => election.is_eligible(member))

  if members.size > 0 {
    listed_were_eligible(members[..members.size - 1], election, outcomes)
  }
}
