part of loads

// Lemmas that connect sums over tiers, which the code works with, to sums over ballots.

// What the supporters in the first `count` tiers would take on at a level.
pub spec fn Loads.shares_by_tier(self, support: Support, level: Level, count: Int) -> Int {
  range_list(0, count).sum(tier => (support.get(tier) else 0) * @rise(tier, level))
}

// The supporters in a tier who aren't above the ceiling.
spec fn Loads.sharers_in(self, support: Support, ceiling: Level?, tier: Int) -> Int {
  if ceiling is some(level) and @numerator(tier) * level.sharers > level.total.value() { return 0 }
  support.get(tier) else 0
}

spec fn Loads.sharers_up_to(self, support: Support, ceiling: Level?, count: Int) -> Int {
  range_list(0, count).sum(tier => @sharers_in(support, ceiling, tier))
}

spec fn Loads.carried_up_to(self, support: Support, ceiling: Level?, count: Int) -> Int {
  range_list(0, count).sum(tier => @sharers_in(support, ceiling, tier) * @numerator(tier))
}

// The level comes from sharing one unit among the supporters who aren't above the ceiling.
spec fn Loads.is_shared(self, support: Support, ceiling: Level?, level: Level) -> Bool {
  level.sharers == @sharers_up_to(support, ceiling, support.size)
    and level.total.value() == @denominator.value() + @carried_up_to(support, ceiling, support.size)
}

spec fn is_under(level: Level, ceiling: Level?) -> Bool {
  if ceiling is some(higher) { level.is_at_most(higher) }
}

// Sharing again under a level leaves someone to share, and gives a level that's no higher. It
// either leaves more supporters out, or changes nothing.
proof fn level_settles(loads: Loads, support: Support, ceiling: Level?, level: Level) {
  require loads.is_shared(support, ceiling, level), is_under(level, ceiling)

  spec sharers = loads.sharers_up_to(support, level, support.size)
  spec total = loads.denominator.value() + loads.carried_up_to(support, level, support.size)
  claim 0 < sharers <= level.sharers
  claim total * level.sharers <= level.total.value() * sharers
  claim if sharers == level.sharers { total == level.total.value() }

  those_left_out_are_above(loads, support, ceiling, level, support.size)
}

// A lower ceiling only leaves more supporters out, and each of those carries more than it.
proof fn those_left_out_are_above(
  loads: Loads,
  support: Support,
  ceiling: Level?,
  level: Level,
  count: Int,
) {
  require count >= 0, is_under(level, ceiling)
  decreases count

  spec voters =
    loads.sharers_up_to(support, ceiling, count) - loads.sharers_up_to(support, level, count)
  spec carried =
    loads.carried_up_to(support, ceiling, count) - loads.carried_up_to(support, level, count)
  claim voters >= 0 and carried * level.sharers >= level.total.value() * voters
  claim if voters == 0 { carried == 0 }

  if count > 0 {
    last = count - 1
    those_left_out_are_above(loads, support, ceiling, level, last)
    tier_is_kept_or_above(loads, support, ceiling, level, last)
    left_out = loads.sharers_in(support, ceiling, last) - loads.sharers_in(support, level, last)
    voters_before =
      loads.sharers_up_to(support, ceiling, last) - loads.sharers_up_to(support, level, last)
    carried_before =
      loads.carried_up_to(support, ceiling, last) - loads.carried_up_to(support, level, last)
    prove voters == voters_before + left_out
    prove carried == carried_before + left_out * loads.numerator(last)
  }
}

proof fn tier_is_kept_or_above(
  loads: Loads,
  support: Support,
  ceiling: Level?,
  level: Level,
  tier: Int,
) {
  require is_under(level, ceiling)

  spec left_out = loads.sharers_in(support, ceiling, tier) - loads.sharers_in(support, level, tier)
  claim left_out >= 0
    and left_out * loads.numerator(tier) * level.sharers >= level.total.value() * left_out

  if ceiling is some(higher) and loads.numerator(tier) * level.sharers <= level.total.value() {
    at_most_is_transitive(
      loads.numerator(tier),
      level.total.value(),
      level.sharers,
      higher.total.value(),
      higher.sharers,
    )
  }
}

proof fn at_most_is_transitive(
  load: Int,
  total: Int,
  sharers: Int,
  higher_total: Int,
  higher_sharers: Int,
) {
  require sharers > 0, higher_sharers > 0
  require load * sharers <= total, total * higher_sharers <= higher_total * sharers
  claim load * higher_sharers <= higher_total
}

// Each sharer takes on the level, less what that voter already carries.
proof fn shares_are_differences(loads: Loads, support: Support, level: Level, count: Int) {
  require count >= 0
  decreases count
  claim loads.shares_by_tier(support, level, count)
    == level.total.value() * loads.sharers_up_to(support, level, count)
      - level.sharers * loads.carried_up_to(support, level, count)

  if count > 0 {
    last = count - 1
    shares_are_differences(loads, support, level, last)
    sharers = loads.sharers_in(support, level, last)
    share = (support.get(last) else 0) * loads.rise(last, level)
    prove share == level.total.value() * sharers - level.sharers * (sharers * loads.numerator(last))
  }
}

// The shares add up to the same, whether by tier or by ballot.
pub proof fn regroup(
  loads: Loads,
  ballots: [Ballot],
  candidate: Candidate,
  support: Support,
  level: Level,
) {
  require loads.tiers.size == ballots.size, loads.is_support(ballots, candidate, support)
  claim loads.shares(ballots, candidate, level)
    == loads.shares_by_tier(support, level, support.size)

  rows = range_list(0, ballots.size)
  columns = range_list(0, support.size)
  prove every at in rows {
    columns.sum(tier => loads.supporters_at(ballots, candidate, tier, at) * loads.rise(tier, level))
      == loads.share_at(ballots, candidate, level, at)
  } by {
    one_tier(loads, ballots, candidate, level, at, support.size)
  }

  sum_by_rows_or_columns(
    rows,
    columns,
    (at, tier) => loads.supporters_at(ballots, candidate, tier, at) * loads.rise(tier, level),
    at => loads.share_at(ballots, candidate, level, at),
    tier => (support.get(tier) else 0) * loads.rise(tier, level),
  )
}

// A ballot is in just one tier.
proof fn one_tier(
  loads: Loads,
  ballots: [Ballot],
  candidate: Candidate,
  level: Level,
  at: Int,
  count: Int,
) {
  require loads.tiers.size == ballots.size, 0 <= at < ballots.size, count >= 0
  decreases count
  claim range_list(0, count)
      .sum(tier => loads.supporters_at(ballots, candidate, tier, at) * loads.rise(tier, level))
    == if loads.tiers[at] < count { loads.share_at(ballots, candidate, level, at) } else { 0 }

  if count > 0 { one_tier(loads, ballots, candidate, level, at, count - 1) }
}

// Each ballot's load rises by its share.
proof fn ballot_rises(
  before: Loads,
  after: Loads,
  ballots: [Ballot],
  winner: Candidate,
  level: Level,
  at: Int,
) {
  require 0 <= at < ballots.size, after.is_raised(before, ballots, winner, level)
  claim after.carried_at(ballots, at)
    == level.sharers * before.carried_at(ballots, at) + before.share_at(ballots, winner, level, at)

  rise = if ballots[at].approved.has(winner) { before.rise(before.tier_at(at), level) } else { 0 }
  prove after.load_at(at) == before.load_at(at) * level.sharers + rise
}

// Raising a winner's supporters to the level adds exactly one unit to the total.
pub proof fn adds_one_unit(
  before: Loads,
  after: Loads,
  ballots: [Ballot],
  winner: Candidate,
  level: Level,
  units: Int,
) {
  require before.adds_up_to(ballots, units), before.is_level(ballots, winner, level)
  require after.is_raised(before, ballots, winner, level)
  claim after.adds_up_to(ballots, units + 1)

  all = range_list(0, ballots.size)
  prove every at in all {
    after.carried_at(ballots, at)
      == level.sharers * before.carried_at(ballots, at)
        + before.share_at(ballots, winner, level, at)
  } by {
    ballot_rises(before, after, ballots, winner, level, at)
  }

  prove all.sum(at => after.carried_at(ballots, at))
    == all.sum(at => level.sharers * before.carried_at(ballots, at))
      + before.shares(ballots, winner, level)
}

// The tiers hold no supporters just if no ballot approves the candidate.
pub proof fn no_support_means_no_approvals(
  loads: Loads,
  ballots: [Ballot],
  candidate: Candidate,
  support: Support,
) {
  require loads.tiers.size == ballots.size, loads.is_support(ballots, candidate, support)
  claim (every voters in support { voters == 0 })
    == every ballot in ballots { not ballot.approved.has(candidate) }

  // A ballot that approves the candidate is counted in its own tier.
  prove every at, ballot in ballots {
    if ballot.approved.has(candidate) { support[loads.tiers[at]] > 0 }
  }
}

// A candidate has no more supporters than there are voters.
pub proof fn support_is_bounded(
  loads: Loads,
  ballots: [Ballot],
  candidate: Candidate,
  support: Support,
) {
  require loads.tiers.size == ballots.size, loads.is_support(ballots, candidate, support)
  claim support.sum() <= ballots.sum(ballot => ballot.voters)

  rows = range_list(0, ballots.size)
  columns = range_list(0, support.size)
  prove every at in rows {
    columns.sum(tier => loads.supporters_at(ballots, candidate, tier, at))
      == approvals_at(ballots, candidate, at)
  } by {
    counted_once(loads, ballots, candidate, at, support.size)
  }

  sum_by_rows_or_columns(
    rows,
    columns,
    (at, tier) => loads.supporters_at(ballots, candidate, tier, at),
    at => approvals_at(ballots, candidate, at),
    tier => support.get(tier) else 0,
  )
  prove support.sum() == columns.sum(tier => support.get(tier) else 0)
}

proof fn counted_once(loads: Loads, ballots: [Ballot], candidate: Candidate, at: Int, count: Int) {
  require count >= 0
  decreases count
  claim range_list(0, count).sum(tier => loads.supporters_at(ballots, candidate, tier, at))
    == if loads.tier_at(at) < count { approvals_at(ballots, candidate, at) } else { 0 }

  if count > 0 { counted_once(loads, ballots, candidate, at, count - 1) }
}

proof fn supporters_are_bounded(
  loads: Loads,
  ballots: [Ballot],
  candidate: Candidate,
  tier: Int,
  count: Int,
) {
  require 0 <= count <= ballots.size
  decreases count
  claim loads.supporters_up_to(ballots, candidate, tier, count)
    <= ballots[..count].sum(ballot => ballot.voters)

  if count > 0 {
    supporters_are_bounded(loads, ballots, candidate, tier, count - 1)
  }
}
