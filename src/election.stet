// What the clerk declares, and how the members voted.

// A place in the election's list of names.
pub type Candidate = Size

// What's printed where there's no name. No candidate can be called any of these.
pub table Placeholder | words: Str {
  nobody              | "(nobody)"
  no_tiebreak         | "(none declared)"
  vacant              | "(vacant)"
  undecided           | "(undecided)"
}

pub type Voters = Int where it >= 1

// All the voters who approved the same candidates.
pub data Ballot { voters: Voters, approved: List<Candidate> }
  where every i in 1..approved.size { approved[i - 1] < approved[i] }

// The members of a group that the file names, kept once however many lines name it. A reservation's
// or a quota's `group` is a place in the election's list of these.
pub data Group {
  members: List<Candidate>,
  first_quota: Size? = none,  // a place in the election's list of quotas, if the group has any
}

// How one line wrote its group, since lines may differ in spelling and order. It's only for
// printing, and the count goes by the Group.
pub data Wording { name: Text, member_order: List<Candidate> }

// Positions that only a group's members may take. They also contend for the open positions.
pub data Reservation { positions: List<Int>, group: Size, wording: Wording }

// At least this many of a group's members are to be in positions 1 to `top`.
pub data Quota {
  least: Int,
  top: Int,
  group: Size,
  wording: Frozen<Wording>,  // shared by all the quotas on its line
} where least >= 1 and top >= 1

// Returns what the quota asks, as in "2 in top 5".
pub fn Quota.target(self) -> Text { "{@least} in top {@top}" }

// A position that's settled apart from the ballot. Its candidate contends for no other.
pub data Fixed { position: Int, candidate: Candidate }

pub data Election {
  names: List<Text>,
  positions: Int,
  ballots: List<Ballot>,
  withdrawn: List<Candidate> = [],
  reservations: List<Reservation> = [],
  fixed: List<Fixed> = [],
  groups: List<Group> = [],
  quotas: List<Quota> = [],
  tiebreak: List<Candidate> = [],  // The earlier of two candidates wins a tie between them.
} where positions >= 1

// The ballots only name candidates, and there are few enough voters to add up.
pub spec fn can_be_counted(ballots: [Ballot], candidate_count: Int) -> Bool {
  ballots.sum(ballot => ballot.voters) <= Int.max_value()
    and every ballot in ballots, candidate in ballot.approved { candidate < candidate_count }
}

// Each reservation and quota is for one of the groups, each quota is within the list, and no group
// has a member twice.
pub spec fn are_well_formed(
  reservations: [Reservation],
  quotas: [Quota],
  groups: [Group],
  positions: Int,
) -> Bool {
  (every reservation in reservations { reservation.group < groups.size })
    and (every quota in quotas { quota.group < groups.size and quota.top <= positions })
    and every group in groups { group.members.all_distinct(member => member) }
}

// Any two reservations that share a position are for the same group.
pub spec fn no_position_has_two_groups(reservations: [Reservation]) -> Bool {
  every one in reservations, other in reservations, position in one.positions {
    if other.positions.has(position) { one.group == other.group }
  }
}

// The candidate has an approval and hasn't withdrawn, and the position is on the list and isn't
// reserved.
pub spec fn Fixed.can_be_honored(
  self,
  positions: Int,
  ballots: [Ballot],
  withdrawn: [Candidate],
  reservations: [Reservation],
) -> Bool {
  1 <= @position <= positions
    and not withdrawn.has(@candidate)
    and (any ballot in ballots { ballot.approved.has(@candidate) })
    and every reservation in reservations { not reservation.positions.has(@position) }
}

// No position or candidate is fixed twice.
pub spec fn are_one_to_one(fixed: [Fixed]) -> Bool {
  every one in fixed, other in fixed {
    (one.position == other.position) == (one.candidate == other.candidate)
  }
}

pub spec fn fixed_are_sound(election: Election) -> Bool {
  are_one_to_one(election.fixed) and every one in election.fixed {
    one.can_be_honored(
      election.positions, election.ballots, election.withdrawn, election.reservations,
    )
  }
}

// Returns the reservation that has the position, or none if the position is open or fixed.
pub fn Election.reservation_at(self, position: Int) -> read Reservation? {
  claim (result is none)
    == every reservation in @reservations { not reservation.positions.has(position) }

  @reservations.first_where(reservation => reservation.positions.has(position))
}

// Returns true if some name is fixed at the position.
pub fn Election.is_position_fixed(self, position: Int) -> Bool {
  claim result == any one in @fixed { one.position == position }

  @fixed.any(one => one.position == position)
}

pub fn Election.is_any_fixed_after(self, position: Int) -> Bool {
  @fixed.any(one => one.position > position)
}

// The candidate is fixed at some position.
pub spec fn Election.is_name_fixed(self, candidate: Candidate) -> Bool {
  any one in @fixed { one.candidate == candidate }
}

// The candidate has an approval and hasn't withdrawn, which doesn't change during the count. For
// whether they can take the next position, see Count.may_contend.
pub spec fn Election.is_eligible(self, candidate: Candidate) -> Bool {
  not @withdrawn.has(candidate) and any ballot in @ballots { ballot.approved.has(candidate) }
}

// The claims' own statement of `allows`, which is kept apart so that one slip can't change both.
pub spec fn Election.spec_allows(self, candidate: Candidate, position: Int) -> Bool {
  not @withdrawn.has(candidate)
    and (every reservation in @reservations {
      if reservation.positions.has(position) {
        @groups.get(reservation.group) is some(group) and group.members.has(candidate)
      }
    })
    and (every one in @fixed {
      if one.position == position { one.candidate == candidate }
    })
    and every one in @fixed {
      if one.candidate == candidate { one.position == position }
    }
}

// Returns true if no withdrawal, reservation or fixed name keeps the candidate from the position.
// The caller finds the position's reservation, once for all the candidates.
pub fn Election.allows(
  self,
  candidate: Candidate,
  position: Int,
  reservation: read Reservation?,
) -> Bool {
  proved require reservation == @reservation_at(position)
  proved require no_position_has_two_groups(@reservations)
  proved require every one in @reservations { one.group < @groups.size }
  claim result == @spec_allows(candidate, position)

  if reservation is some(one) and not @groups[one.group].members.has(candidate) { return false }
  not @withdrawn.has(candidate)
    and @fixed.all(one => (one.position == position) == (one.candidate == candidate))
}

// Returns the place of each group's first quota, in the file's order. Groups that are printed for
// their quotas have this order, and these quotas' wording.
pub fn Election.first_quotas(self) -> List<Size> {
  @groups.filter_map(group => group.first_quota).sorted()
}

pub fn Election.names_of(self, candidates: [Candidate]) -> Text {
  candidates.map(candidate => @names[candidate]).join(", ")
}
