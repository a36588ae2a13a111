// What the quotas still need, and when that makes them step in.
part proofs/quotas

import ./election { Candidate, Election, Group, Quota, Reservation, are_well_formed }

// How many of a group's members are listed, and how many are left. One is left who has an approval,
// hasn't withdrawn and isn't listed yet.
pub data Progress { listed: Members, left: Members }
pub type Members = Int where it >= 0

// The groups' needs through position `top`, and the open positions that there are for them.
pub data Demand {
  top: Int,
  needs: List<Int>,  // for each group
  room: Int,
}

// A quota, and how many of its group's members were left before position 1.
pub data Unmet { quota: Quota, eligible: Members }

// The quotas in the order that they fall due, and the reserved positions in theirs.
pub type Schedule {
  due: List<Quota>,
  reserved: List<Int>,
  pub readonly quotas: ProofOnly<List<Quota>>,
  pub readonly reservations: ProofOnly<List<Reservation>>,
}
  claim every quota in @due { @quotas.has(quota) }
  claim every quota in @quotas { @due.has(quota) }
  claim every later in 0..@due.size, at in 0..later { @due[at].top <= @due[later].top }
  claim every position: Int {
    @reserved.has(position) == not is_open(@reservations, position)
  }
  claim is_rising(@reserved)

pub spec fn is_open(reservations: [Reservation], position: Int) -> Bool {
  every reservation in reservations { not reservation.positions.has(position) }
}

// The open positions from `position` through `top`.
pub spec fn room_in(reservations: [Reservation], position: Int, top: Int) -> Int {
  range_list(position, top + 1).count(at => is_open(reservations, at))
}

// The largest K among the group's quotas up to `top`.
pub spec fn most_asked(quotas: [Quota], group: Int, top: Int) -> Int {
  claim result >= 0
  claim every quota in quotas {
    if quota.group == group and quota.top <= top { quota.least <= result }
  }

  claim result == 0 or any quota in quotas {
    quota.group == group and quota.top <= top and quota.least == result
  }

  last = quotas.last() else return 0
  before = most_asked(quotas[..quotas.size - 1], group, top)
  if last.group == group and last.top <= top { max(before, last.least) } else { before }
}

// The most members that the group lacks up to `top`, but no more than are left.
pub spec fn need_of(quotas: [Quota], progress: [Progress], group: Int, top: Int) -> Int {
  members = progress.get(group) else return 0
  min(max(most_asked(quotas, group, top) - members.listed, 0), members.left)
}

pub spec fn needs_of(quotas: [Quota], progress: [Progress], top: Int) -> Int {
  range_list(0, progress.size).sum(group => need_of(quotas, progress, group, top))
}

// The room that's left through `top` once the needs are met.
pub spec fn Schedule.slack(self, position: Int, progress: [Progress], top: Int) -> Int {
  room_in(@reservations, position, top) - needs_of(@quotas, progress, top)
}

// The demand has the figures for the first quota's N, from the position onward, whose slack is at
// most `slack`.
pub spec fn Schedule.is_first(
  self,
  demand: Demand,
  position: Int,
  progress: [Progress],
  slack: Int,
) -> Bool {
  demand.top >= position
    and (any quota in @quotas { quota.top == demand.top })
    and @slack(position, progress, demand.top) <= slack
    and (every quota in @quotas {
      if position <= quota.top < demand.top { @slack(position, progress, quota.top) > slack }
    })
    and demand.room == room_in(@reservations, position, demand.top)
    and demand.needs.size == progress.size
    and every group, need in demand.needs { need == need_of(@quotas, progress, group, demand.top) }
}

// With every K taken in full, no N has more needs than open positions.
pub spec fn leave_room(quotas: [Quota], reservations: [Reservation], group_count: Int) -> Bool {
  every quota in quotas {
    range_list(0, group_count).sum(group => most_asked(quotas, group, quota.top))
      <= room_in(reservations, 1, quota.top)
  }
}

pub spec fn can_be_met(election: Election) -> Bool {
  are_well_formed(election.quotas, election.groups, election.positions)
    and leave_room(election.quotas, election.reservations, election.groups.size)
}

// No N has more needs than room, from the position onward.
pub spec fn needs_fit(election: Election, progress: [Progress], position: Int) -> Bool {
  every quota in election.quotas {
    needs_of(election.quotas, progress, quota.top)
      <= room_in(election.reservations, position, quota.top)
  }
}

// The candidate is in a group that has a need at `top`.
pub spec fn is_needed(
  election: Election,
  progress: [Progress],
  candidate: Candidate,
  top: Int,
) -> Bool {
  any at, group in election.groups {
    group.members.has(candidate) and need_of(election.quotas, progress, at, top) > 0
  }
}

// The position is reserved, or the candidate is needed at each N whose needs fill the room.
pub spec fn may_take(
  election: Election,
  progress: [Progress],
  candidate: Candidate,
  position: Int,
) -> Bool {
  not is_open(election.reservations, position) or every quota in election.quotas {
    room = room_in(election.reservations, position, quota.top)
    if quota.top >= position and needs_of(election.quotas, progress, quota.top) >= room {
      is_needed(election, progress, candidate, quota.top)
    }
  }
}

// Returns each group's progress before position 1.
pub fn first_progress(election: Election) -> List<Progress> {
  claim result.size == election.groups.size
  claim every at, group in election.groups {
    result[at].listed == 0
      and result[at].left == group.members.count(member => election.is_eligible(member))
  }

  if election.groups.is_empty() { return [] }
  var is_left = List.filled(election.names.size, false)
  for at, ballot in election.ballots {
    invariant every other, mark in is_left {
      mark == any earlier in election.ballots[..at] { earlier.approved.has(other) }
    }

    for done, candidate in ballot.approved {
      invariant every other, mark in is_left {
        mark
          == (ballot.approved[..done].has(other)
            or any earlier in election.ballots[..at] { earlier.approved.has(other) })
      }

      is_left[candidate] = true
    }
  }

  for candidate in election.withdrawn { is_left[candidate] = false }
  prove every candidate, mark in is_left { mark == election.is_eligible(candidate) }
  election.groups.map(group => Progress {
    listed: 0,
    left: group.members.count(member => is_left[member]),
  })
}

// The winner has moved from left to listed in just the winner's groups.
pub spec fn is_credited(
  after: [Progress],
  before: [Progress],
  groups: [Group],
  winner: Candidate,
) -> Bool {
  after.size == groups.size and before.size == groups.size and every at, group in groups {
    moved = if group.members.has(winner) { 1 } else { 0 }
    after[at].listed == before[at].listed + moved and after[at].left == before[at].left - moved
  }
}

// Counts a winner for all of the winner's groups.
pub fn credit(edit progress: List<Progress>, groups: [Group], winner: Candidate) {
  proved require progress.size == groups.size
  proved require every at, group in groups {
    progress[at].listed <= group.members.size
      and if group.members.has(winner) { progress[at].left > 0 }
  }

  claim never panics
  claim is_credited(progress, old progress, groups, winner)

  for at, group in groups {
    if group.members.has(winner) {
      progress[at] = Progress { listed: progress[at].listed + 1, left: progress[at].left - 1 }
    }
  }
}

// Returns the quotas whose groups have fewer than K eligible members, in the file's order.
pub fn unmet(quotas: [Quota], progress: [Progress]) -> List<Unmet> {
  proved require every quota in quotas { quota.group < progress.size }
  claim every one in result {
    quotas.has(one.quota)
      and one.eligible == progress[one.quota.group].listed + progress[one.quota.group].left
      and one.eligible < one.quota.least
  }

  claim every quota in quotas {
    if progress[quota.group].listed + progress[quota.group].left < quota.least {
      any one in result { one.quota == quota }
    }
  }

  quotas.filter_map(quota => {
    eligible = progress[quota.group].listed + progress[quota.group].left
    if eligible < quota.least { Unmet { quota, eligible } } else { none }
  })
}

pub fn Schedule.new(quotas: [Quota], reservations: [Reservation]) -> Schedule {
  claim result.quotas == quotas and result.reservations == reservations

  var reserved = reservations.flat_map(reservation => reservation.positions)
  reserved.sort()
  reserved.dedup()
  Schedule {
    due: quotas.sorted_by(quota => quota.top),
    reserved,
    quotas: proof_only(quotas),
    reservations: proof_only(reservations),
  }
}

// Returns the number of open positions from `position` through `top`.
fn Schedule.room(self, position: Int, top: Int) -> Int {
  require 1 <= position <= top
  claim never panics
  claim result == room_in(@reservations, position, top)

  before = @reserved.partition_point(taken => taken < position)
  through = @reserved.partition_point(taken => taken <= top)
  proof room_by_search(self, position, top, before, through)
  top - position + 1 - (through - before)
}

// Returns the first quota's N, from the position onward, at which the groups' needs add up to the
// room and `excess` more, or to more than that.
pub fn Schedule.first_reaching(self, position: Int, progress: [Progress], excess: u8) -> Demand? {
  require position >= 1
  proved require every quota in @quotas { quota.group < progress.size }
  claim never panics
  claim if result is some(demand) {
    @is_first(demand, position, progress, 0 - excess)
  } else {
    every quota in @quotas {
      if quota.top >= position { @slack(position, progress, quota.top) > 0 - excess }
    }
  }

  var needs = List.filled(progress.size, 0), total: i128 = 0
  for at, quota in @due {
    invariant needs.size == progress.size
      and total == needs.sum()
      and 0 <= total <= at * Int.max_value()
    invariant every group, need in needs {
      need == need_of(@due[..at], progress, group, Int.max_value())
    }

    invariant every earlier in @due[..at] {
      if earlier.top >= position and (at == @due.size or earlier.top < @due[at].top) {
        @slack(position, progress, earlier.top) > 0 - excess
      }
    }

    need = min(quota.least - progress[quota.group].listed, progress[quota.group].left)
    if need > needs[quota.group] {
      total += need - needs[quota.group]
      needs[quota.group] = need
    }

    is_last_for_top = at + 1 == @due.size or @due[at + 1].top > quota.top
    if not is_last_for_top or quota.top < position { continue }
    proof needs_so_far(self, progress, at, needs)
    room = @room(position, quota.top)
    if total - excess >= room { return Demand { top: quota.top, needs, room } }
  }

  none
}

// Returns the smallest N for which the quotas ask too much, with every K taken in full.
pub fn Schedule.overdemand(self, group_count: Size) -> Demand? {
  proved require every quota in @quotas { quota.group < group_count }
  claim (result is none) == leave_room(@quotas, @reservations, group_count)

  in_full = List.filled(group_count, Progress { listed: 0, left: Int.max_value() })
  @first_reaching(1, in_full, excess: 1)
}

// Returns the groups that have a need, by their places in the election's list of them.
pub fn Demand.groups(self) -> List<Size> {
  claim every group in result { group < @needs.size and @needs[group] > 0 }
  claim every group, need in @needs {
    if need > 0 { result.has(group) }
  }

  var groups = List<Size>()
  for group, need in @needs {
    if need > 0 { groups.push(group) }
  }

  groups
}

pub fn is_in_any(election: Election, groups: [Size], candidate: Candidate) -> Bool {
  claim result == any group in groups {
    election.groups.get(group) is some(one) and one.members.has(candidate)
  }

  groups.any(group => election.groups[group].members.has(candidate))
}
