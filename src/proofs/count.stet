part of count

// Lemmas about the order of levels.

// Given one of the lowest levels, the others are those that equal it.
proof fn lowest_are_equal(level: Level, contenders: [Contender]) {
  require is_lowest(level, contenders), any contender in contenders { contender.level == level }
  claim every contender in contenders {
    is_lowest(contender.level, contenders) == contender.level.is_at_most(level)
  }
}

// Lemmas about the fixed names.

// A fixed name can't have been listed earlier, so it's its position's only contender.
proof fn fixed_name_wins(count: Count, contenders: [Contender], hold: Demand?, outcome: Outcome) {
  require count.has_hold(hold), count.has_contenders(contenders, hold)
  require outcome.follows_from(count.election, count.outcomes.size + 1, contenders)
  claim every one in count.election.fixed {
    if one.position == count.outcomes.size + 1 {
      outcome is :filled(winner, _) and winner == one.candidate
    }
  }

  if count.election.fixed.first_where(one => one.position == count.outcomes.size + 1) is some(one) {
    prove count.may_contend(one.candidate, hold)
    prove every contender in contenders { contender.candidate == one.candidate }
  }
}

// Lemmas about the quotas.

// Whoever is needed at the first N that has no room to spare is needed at all such N.
proof fn needed_may_take(count: Count, demand: Demand) {
  require count.schedule.is_first(:full, demand, count.outcomes.size + 1, count.progress)
  claim every candidate in 0..count.election.names.size {
    if is_needed(count.election, count.progress, candidate, count.outcomes.size + 1, demand.top) {
      may_take(count.election, count.progress, candidate, count.outcomes.size + 1)
    }
  }

  // The other such N all come later, and a group that has a need here still has one there.
  prove every candidate in 0..count.election.names.size, ask in count.schedule.asks {
    if demand.top <= ask.top
        and is_needed(
          count.election,
          count.progress,
          candidate,
          count.outcomes.size + 1,
          demand.top,
        ) {
      is_needed(count.election, count.progress, candidate, count.outcomes.size + 1, ask.top)
    }
  }
}

// A need is never more than the members who are left, so a held position always has a contender.
proof fn someone_is_needed(count: Count, demand: Demand) {
  require count.schedule.is_first(:full, demand, count.outcomes.size + 1, count.progress)
  require is_open(count.election.reservations, count.election.fixed, count.outcomes.size + 1)
  claim any candidate in 0..count.election.names.size { count.may_contend(candidate, demand) }

  election = count.election
  quotas.some_group_has_a_need(election, count.progress, count.outcomes.size + 1, demand.top)
  if range_list(0, count.progress.size).first_where(
    at => quotas.group_need(election, count.progress, count.outcomes.size + 1, at, demand.top) > 0
  ) is some(at) {
    count_range(
      election.groups[at].members,
      member => election.is_eligible(member)
        and not lists(count.outcomes, member)
        and not election.is_name_fixed(member),
    )
  }
}

proof fn one_member_moves(
  members: [Candidate],
  election: Election,
  outcomes: [Outcome],
  outcome: Outcome,
) {
  require members.all_distinct(member => member)
  require if outcome is :filled(winner, _) { is_standing(election, outcomes, winner) }

  spec after = outcomes + [outcome]
  spec moved = if outcome is :filled(winner, _)
      and members.has(winner)
      and not election.is_name_fixed(winner) {
    1
  } else {
    0
  }

  claim unfixed_listed_among(members, election, after)
    == unfixed_listed_among(members, election, outcomes) + moved
  claim left_among(members, election, after) == left_among(members, election, outcomes) - moved

  if members.last() is some(last) {
    one_member_moves(members[..members.size - 1], election, outcomes, outcome)
  }
}

// The members in the top N are those who are fixed there, and the others who are listed.
proof fn top_has_its_fixed_members(
  members: [Candidate],
  election: Election,
  outcomes: [Outcome],
  top: Int,
) {
  require every member: Candidate {
    if quotas.is_fixed_by(election.fixed, member, top) { lists(outcomes, member) }
  }

  claim members.count(member => lists(outcomes, member))
    >= unfixed_listed_among(members, election, outcomes)
      + members.count(member => quotas.is_fixed_by(election.fixed, member, top))

  if members.size > 0 {
    top_has_its_fixed_members(members[..members.size - 1], election, outcomes, top)
  }
}

// Counts the eligible members in three parts.
proof fn eligible_add_up(members: [Candidate], election: Election, outcomes: [Outcome]) {
  require fixed_are_sound(election)
  require every outcome in outcomes {
    if outcome is :filled(winner, _) { election.is_eligible(winner) }
  }

  claim unfixed_listed_among(members, election, outcomes) + left_among(members, election, outcomes)
    == members.count(member => election.is_eligible(member) and not election.is_name_fixed(member))
  claim members.count(member => election.is_name_fixed(member))
      + unfixed_listed_among(members, election, outcomes)
      + left_among(members, election, outcomes)
    == members.count(member => election.is_eligible(member))

  if members.size > 0 {
    eligible_add_up(members[..members.size - 1], election, outcomes)
  }
}

// If nobody is left, and no member is fixed past N, then the top N has every eligible member.
proof fn all_are_listed(members: [Candidate], election: Election, outcomes: [Outcome], top: Int) {
  require every member: Candidate {
    if quotas.is_fixed_by(election.fixed, member, top) { lists(outcomes, member) }
  }

  spec early = members.count(member => quotas.is_fixed_by(election.fixed, member, top))
  spec fixed = members.count(member => election.is_name_fixed(member))
  claim early <= fixed and left_among(members, election, outcomes) >= 0
  claim if early == fixed and left_among(members, election, outcomes) == 0 {
    every member in members {
      if election.is_eligible(member) { lists(outcomes, member) }
    }
  }

  if members.size > 0 {
    all_are_listed(members[..members.size - 1], election, outcomes, top)
  }
}

// A quota that has no need at its N is met.
proof fn no_need_means_met(
  election: Election,
  outcomes: [Outcome],
  progress: [Progress],
  quota: Quota,
) {
  require fixed_are_sound(election), quotas.is_within_reach(quota, election)
  require is_progress(progress, election, outcomes), has_fixed_names(election, outcomes)
  require every outcome in outcomes {
    if outcome is :filled(winner, _) { election.is_eligible(winner) }
  }

  require quota.top == outcomes.size, quota.group < progress.size
  require progress[quota.group].left == 0
    or progress[quota.group].listed >= quotas.ask_of(quota, election.groups, election.fixed).least
  claim meets(outcomes, election, quota)

  members = election.groups[quota.group].members
  top_has_its_fixed_members(members, election, outcomes, quota.top)

  // A top that's short of K has nobody left, and so a member fixed past it was refused.
  all_are_listed(members, election, outcomes, quota.top)
}

proof fn stays_on_course(
  election: Election,
  outcomes: [Outcome],
  before: [Progress],
  outcome: Outcome,
  after: [Progress],
) {
  spec longer = outcomes + [outcome]
  spec is_at_open = is_open(election.reservations, election.fixed, outcomes.size + 1)

  require can_be_met(election), can_be_counted(election.ballots, election.names.size)
  require is_progress(before, election, outcomes)
  require is_on_course(election, outcomes, before), has_fixed_names(election, longer)
  require outcomes.last() is not some(:deadlocked(_) | :exhausted)
  require every earlier in outcomes {
    if earlier is :filled(winner, _) { election.is_eligible(winner) }
  }

  require match outcome {
    :filled(winner, _) => is_standing(election, outcomes, winner)
      and election.spec_allows(winner, outcomes.size + 1)
      and may_take(election, before, winner, outcomes.size + 1)
      and if election.is_name_fixed(winner) {
        after == before and not is_at_open
      } else {
        is_credited(after, before, election.groups, winner)
      }
    :deadlocked(_) => after == before
    :vacant => after == before and every candidate in 0..election.names.size {
      not could_take(election, outcomes, candidate, outcomes.size + 1)
    }
    :exhausted => after == before and is_nobody_left(election, outcomes)
  }

  claim is_progress(after, election, longer) and is_on_course(election, longer, after)

  prove every at, group in election.groups {
    after[at].listed == unfixed_listed_among(group.members, election, longer)
      and after[at].left == left_among(group.members, election, longer)
  } by {
    one_member_moves(group.members, election, outcomes, outcome)
  }

  if outcome is :deadlocked(_) { return }
  if outcome is :filled(winner, _) and not election.is_name_fixed(winner) {
    quotas.needs_fit_after_win(election, before, after, winner, outcomes.size + 1)
  } else if not is_at_open {
    quotas.needs_fit_after_closed(election, before, outcomes.size + 1)
  } else {
    prove every at, group in election.groups { before[at].left == 0 }
    quotas.needs_fit_with_nobody_left(election, before, outcomes.size + 2)
  }

  prove every quota in election.quotas {
    if quota.top == longer.size { meets(longer, election, quota) }
  } by {
    ask = quotas.ask_of(quota, election.groups, election.fixed)
    quotas.nothing_lacks_past_top(election, after, longer.size + 1, ask)
    no_need_means_met(election, longer, after, quota)
  }
}

spec fn is_nobody_left(election: Election, outcomes: [Outcome]) -> Bool {
  every candidate in 0..election.names.size { not is_left(election, outcomes, candidate) }
}
