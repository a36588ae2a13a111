// The voters' loads, and the arithmetic of sharing one more unit among a candidate's supporters.
import big { Nat }
import ./election { Ballot, Candidate, Voters }
import ./fraction { Fraction }

// A voter's load is 0, or the level of the latest winner who raised it. So voters fall into a few
// tiers: tier 0 has no load, and tier n carries the level of the nth winner. Big numbers are only
// needed once for each tier, however many ballots there are.
//
// All loads have one denominator, which is never reduced, so adding them takes no division.
pub type Loads {
  pub readonly denominator: Nat,
  pub readonly numerators: List<Nat>,  // for each tier
  pub readonly tiers: List<Size>,      // for each ballot
}

// The load at which a candidate's supporters would come out level. It's `total / sharers`, over
// the denominator of the Loads that it was solved for.
pub data Level {
  total: Nat,  // the new unit, and all that the sharers already carry
  sharers: Voters,
}

// How many of a candidate's supporters are in each tier.
pub type Support = List<Headcount>
pub type Headcount = Int where it >= 0

fn times(amount: Nat, count: Headcount) -> Nat { amount.mul(Nat.from_u64(u64(count))) }

// Returns -1, 0 or 1, as this level is below, equal to or above the other.
pub fn Level.compare(self, other: Level) -> Int {
  times(@total, other.sharers).compare(times(other.total, @sharers))
}

pub fn Loads.new(ballots: [Ballot]) -> Loads {
  Loads {
    denominator: Nat.from_u64(1),
    numerators: [Nat.zero()],
    tiers: List<Size>.filled(ballots.size, 0),
  }
}

// Returns the support of every candidate, from one pass over the ballots.
pub fn Loads.tally(self, ballots: [Ballot], candidate_count: Size) -> List<Support> {
  var supports = List.filled(candidate_count, List<Headcount>.filled(@numerators.size, 0))
  for at, ballot in ballots {
    for candidate in ballot.approved { supports[candidate][@tiers[at]] += ballot.voters }
  }

  supports
}

// A supporter who already carries more than the level takes no share (NOTES.md, question 1).
pub fn Loads.is_above(self, tier: Size, level: Level) -> Bool {
  times(@numerators[tier], level.sharers).compare(level.total) > 0
}

// Shares one unit among the supporters who aren't above the ceiling, if there are any.
fn Loads.share(self, support: Support, ceiling: read Level?) -> Level? {
  var total = copy @denominator, sharers = 0
  for tier, voters in support {
    if voters == 0 or (ceiling is some(level) and @is_above(tier, level)) { continue }
    total = total.add(times(@numerators[tier], voters))
    sharers += voters
  }

  Level { total, sharers: try Voters.of(sharers) }
}

// Returns the level that this support would reach, or none if there are no supporters.
pub fn Loads.solve(self, support: Support) -> Level? {
  // Leaving out those above the level lowers it, which may leave others above it in turn.
  var level = try @share(support, none)
  loop {
    next = @share(support, level) else panic("the least loaded supporter is below any level")
    if next == level { return level }
    level = next
  }
}

// Adds the winner's unit of load, by moving its sharers to a new tier at the level.
pub fn Loads.raise(edit self, ballots: [Ballot], winner: Candidate, level: Level) {
  is_above = List.filled_by(@numerators.size, tier => @is_above(tier, level))
  for at, ballot in ballots {
    if ballot.approved.has(winner) and not is_above[@tiers[at]] { @tiers[at] = @numerators.size }
  }

  @numerators = @numerators.map(numerator => times(numerator, level.sharers))
  @numerators.push(level.total)
  @denominator = times(@denominator, level.sharers)
}

// Returns the load of each voter in the tier.
pub fn Loads.of_tier(self, tier: Size) -> Fraction { Fraction(@numerators[tier], @denominator) }

// Returns what this many voters in the tier carry together.
pub fn Loads.of_voters(self, tier: Size, voters: Headcount) -> Fraction {
  Fraction(times(@numerators[tier], voters), @denominator)
}

// Returns what these voters carry together, given how many are in each tier.
pub fn Loads.of_all(self, voters_by_tier: [Headcount]) -> Fraction {
  var total = Nat.zero()
  for tier, voters in voters_by_tier { total = total.add(times(@numerators[tier], voters)) }
  Fraction(total, @denominator)
}

pub fn Loads.of_level(self, level: Level) -> Fraction {
  Fraction(level.total, times(@denominator, level.sharers))
}
