// The voters' loads, and the arithmetic of sharing one more unit among a candidate's supporters.
part proofs/loads

import big { Nat }
import ./election { Ballot, Candidate, Voters, can_be_counted }
import ./fraction { Fraction }

// A voter's load is 0, or the level of the latest winner who raised it. So voters fall into a few
// tiers: tier 0 has no load, and tier n carries the level of the nth winner. Big numbers are only
// needed once for each tier, however many ballots there are.
//
// All loads have one denominator, which is never reduced, so adding them takes no division.
pub type Loads {
  pub readonly denominator: Nat,
  pub readonly numerators: List<Nat>,  // for each tier
  pub readonly tiers: List<Size>,      // for each ballot
}
  claim @denominator.value() > 0
  claim every tier in @tiers { tier < @numerators.size }

// The load at which a candidate's supporters would come out level. It's `total / sharers`, over
// the denominator of the Loads that it was solved for.
pub data Level {
  total: Nat,  // the new unit, and all that the sharers already carry
  sharers: Voters,
}

// How many of a candidate's supporters are in each tier.
pub type Support = List<Headcount>
pub type Headcount = Int where it >= 0

// The terms that the claims use. A load is over `denominator`, and a level or a share is over
// `denominator * level.sharers`. `at` is a ballot's index.
pub spec fn Loads.numerator(self, tier: Int) -> Int {
  if @numerators.get(tier) is some(numerator) { numerator.value() } else { 0 }
}

pub spec fn Loads.tier_at(self, at: Int) -> Int { @tiers.get(at) else 0 }
pub spec fn Loads.load_at(self, at: Int) -> Int { @numerator(@tier_at(at)) }

pub spec fn Loads.carried_at(self, ballots: [Ballot], at: Int) -> Int {
  if ballots.get(at) is some(ballot) { ballot.voters * @load_at(at) } else { 0 }
}

// All the voters' loads add up to exactly this many units.
pub spec fn Loads.adds_up_to(self, ballots: [Ballot], units: Int) -> Bool {
  range_list(0, ballots.size).sum(at => @carried_at(ballots, at)) == units * @denominator.value()
}

pub spec fn approvals_at(ballots: [Ballot], candidate: Candidate, at: Int) -> Int {
  if ballots.get(at) is some(ballot) and ballot.approved.has(candidate) { ballot.voters } else { 0 }
}

// What one voter in the tier has to take on, to reach the level.
pub spec fn Loads.rise(self, tier: Int, level: Level) -> Int {
  max(level.total.value() - @numerator(tier) * level.sharers, 0)
}

pub spec fn Loads.share_at(
  self,
  ballots: [Ballot],
  candidate: Candidate,
  level: Level,
  at: Int,
) -> Int {
  approvals_at(ballots, candidate, at) * @rise(@tier_at(at), level)
}

pub spec fn Loads.shares(self, ballots: [Ballot], candidate: Candidate, level: Level) -> Int {
  range_list(0, ballots.size).sum(at => @share_at(ballots, candidate, level, at))
}

// Bringing the candidate's supporters up to the level takes exactly one unit.
pub spec fn Loads.is_level(self, ballots: [Ballot], candidate: Candidate, level: Level) -> Bool {
  @shares(ballots, candidate, level) == @denominator.value() * level.sharers
}

// The winner's supporters have been brought up to the level, and every other load is as it was.
pub spec fn Loads.is_raised(
  self,
  before: Loads,
  ballots: [Ballot],
  winner: Candidate,
  level: Level,
) -> Bool {
  @denominator.value() == before.denominator.value() * level.sharers
    and every at, ballot in ballots {
      kept = before.load_at(at) * level.sharers
      @load_at(at)
        == if ballot.approved.has(winner) { max(kept, level.total.value()) } else { kept }
    }
}

pub spec fn Loads.supporters_at(
  self,
  ballots: [Ballot],
  candidate: Candidate,
  tier: Int,
  at: Int,
) -> Int {
  if @tier_at(at) == tier { approvals_at(ballots, candidate, at) } else { 0 }
}

// The supporters in a tier, among the first `count` ballots.
pub spec fn Loads.supporters_up_to(
  self,
  ballots: [Ballot],
  candidate: Candidate,
  tier: Int,
  count: Int,
) -> Int {
  range_list(0, count).sum(at => @supporters_at(ballots, candidate, tier, at))
}

pub spec fn Loads.is_support(
  self,
  ballots: [Ballot],
  candidate: Candidate,
  support: Support,
) -> Bool {
  support.size == @numerators.size and every tier, voters in support {
    voters == @supporters_up_to(ballots, candidate, tier, ballots.size)
  }
}

pub spec fn Level.is_at_most(self, other: Level) -> Bool {
  @total.value() * other.sharers <= other.total.value() * @sharers
}

fn times(amount: Nat, count: Headcount) -> Nat {
  claim result.value() == amount.value() * count

  amount.mul(Nat.from_u64(u64(count)))
}

// Returns -1, 0 or 1, as this level is below, equal to or above the other.
pub fn Level.compare(self, other: Level) -> Int {
  claim (result <= 0) == @is_at_most(other) and (result >= 0) == other.is_at_most(self)

  times(@total, other.sharers).compare(times(other.total, @sharers))
}

pub fn Loads.new(ballots: [Ballot]) -> Loads {
  claim result.tiers.size == ballots.size and result.adds_up_to(ballots, 0)
  claim every at in 0..ballots.size { result.load_at(at) == 0 }

  Loads {
    denominator: Nat.from_u64(1),
    numerators: [Nat.zero()],
    tiers: List<Size>.filled(ballots.size, 0),
  }
}

// Returns the support of every candidate, from one pass over the ballots.
pub fn Loads.tally(self, ballots: [Ballot], candidate_count: Size) -> List<Support> {
  require @tiers.size == ballots.size
  proved require can_be_counted(ballots, candidate_count)
  claim never panics
  claim result.size == candidate_count
  claim every candidate, support in result { @is_support(ballots, candidate, support) }

  var supports = List.filled(candidate_count, List<Headcount>.filled(@numerators.size, 0))
  for at, ballot in ballots {
    invariant every other in 0..candidate_count, tier in 0..@numerators.size {
      supports[other][tier] == @supporters_up_to(ballots, other, tier, at)
    }

    for done, candidate in ballot.approved {
      invariant every other in 0..candidate_count, tier in 0..@numerators.size {
        is_counted = tier == @tiers[at] and ballot.approved[..done].has(other)
        supports[other][tier]
          == @supporters_up_to(ballots, other, tier, at)
            + if is_counted { ballot.voters } else { 0 }
      }

      proof supporters_are_bounded(self, ballots, candidate, @tiers[at], at)
      prove ballots[..at].sum(one => one.voters) + ballot.voters <= ballots.sum(one => one.voters)
      prove not ballot.approved[..done].has(candidate)
      supports[candidate][@tiers[at]] += ballot.voters
    }
  }

  supports
}

// A supporter who already carries more than the level takes no share (see NOTES.md).
pub fn Loads.is_above(self, tier: Size, level: Level) -> Bool {
  claim result == (@numerator(tier) * level.sharers > level.total.value())

  times(@numerators[tier], level.sharers).compare(level.total) > 0
}

// Shares one unit among the supporters who aren't above the ceiling, if there are any.
fn Loads.share(self, support: Support, ceiling: read Level?) -> Level? {
  proved require support.size == @numerators.size and support.sum() <= Int.max_value()
  claim never panics except ["deep recursion"]
  claim (result is none) == (@sharers_up_to(support, ceiling, support.size) == 0)
  claim if result is some(level) { @is_shared(support, ceiling, level) }

  var total = copy @denominator, sharers = 0
  for tier, voters in support {
    invariant total.value() == @denominator.value() + @carried_up_to(support, ceiling, tier)
    invariant sharers <= support[..tier].sum()

    if voters == 0 or (ceiling is some(level) and @is_above(tier, level)) { continue }
    total = total.add(times(@numerators[tier], voters))
    sharers += voters
  }

  Level { total, sharers: try Voters.of(sharers) }
}

// Returns the level that this support would reach, or none if there are no supporters.
pub fn Loads.solve(self, support: Support) -> Level? {
  proved require support.size == @numerators.size and support.sum() <= Int.max_value()
  claim terminates
  claim never panics except ["deep recursion"]
  claim (result is none) == every voters in support { voters == 0 }
  claim if result is some(found) {
    @shares_by_tier(support, found, support.size) == @denominator.value() * found.sharers
  }

  // Leaving out those above the level lowers it, which may leave others above it in turn.
  var level = try @share(support, none)
  spec var ceiling: Level? = none
  loop {
    // Each level is shared under the one before it, and is no higher. So nobody who was left out
    // comes back in, and each pass but the last leaves someone more out.
    invariant @is_shared(support, ceiling, level) and is_under(level, ceiling)
    decreases level.sharers

    proof level_settles(self, support, ceiling, level)
    next = @share(support, level) else panic("the least loaded supporter is below any level")
    proof shares_are_differences(self, support, level, support.size)
    proof next.total.equals_by_value(level.total)
    if next == level { return level }
    spec ceiling = some(level)
    level = next
  }
}

// Adds the winner's unit of load, by moving its sharers to a new tier at the level.
pub fn Loads.raise(edit self, ballots: [Ballot], winner: Candidate, level: Level) {
  require @tiers.size == ballots.size
  claim @tiers.size == ballots.size and @is_raised(old self, ballots, winner, level)

  is_above = List.filled_by(@numerators.size, tier => @is_above(tier, level))
  for at, ballot in ballots {
    if ballot.approved.has(winner) and not is_above[@tiers[at]] { @tiers[at] = @numerators.size }
  }

  @numerators = @numerators.map(numerator => times(numerator, level.sharers))
  @numerators.push(level.total)
  @denominator = times(@denominator, level.sharers)
}

// Returns the load of each voter in the tier.
pub fn Loads.of_tier(self, tier: Size) -> Fraction {
  claim result.equals(@numerator(tier), @denominator.value())

  Fraction(@numerators[tier], @denominator)
}

// Returns what this many voters in the tier carry together.
pub fn Loads.of_voters(self, tier: Size, voters: Headcount) -> Fraction {
  claim result.equals(voters * @numerator(tier), @denominator.value())

  Fraction(times(@numerators[tier], voters), @denominator)
}

// What the voters in the first `count` tiers carry together.
pub spec fn Loads.carried_by(self, voters_by_tier: [Headcount], count: Int) -> Int {
  range_list(0, count).sum(tier => (voters_by_tier.get(tier) else 0) * @numerator(tier))
}

// Returns what these voters carry together, given how many are in each tier.
pub fn Loads.of_all(self, voters_by_tier: [Headcount]) -> Fraction {
  claim result.equals(@carried_by(voters_by_tier, voters_by_tier.size), @denominator.value())

  var total = Nat.zero()
  for tier, voters in voters_by_tier {
    invariant total.value() == @carried_by(voters_by_tier, tier)

    total = total.add(times(@numerators[tier], voters))
  }

  Fraction(total, @denominator)
}

pub fn Loads.of_level(self, level: Level) -> Fraction {
  claim result.equals(level.total.value(), @denominator.value() * level.sharers)

  Fraction(level.total, times(@denominator, level.sharers))
}
