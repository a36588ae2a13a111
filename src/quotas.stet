// What the quotas still need, and when that makes them step in.
part proofs/quotas

import ./election {
  Candidate, Election, Fixed, Group, Quota, Reservation, are_well_formed, fixed_are_sound,
  no_position_has_two_groups,
}

// How many of a group's members are fixed, and how many of the others are listed and are left. One
// is left who has an approval, hasn't withdrawn and isn't listed yet.
pub data Progress { fixed: Members = 0, listed: Members, left: Members }
pub type Members = Int where it >= 0

// What a quota asks of the members who aren't fixed: its K, less those who are fixed in its top N.
pub data Ask { least: Members, top: Int, group: Size } where top >= 1

// The groups' needs through position `top`, and the open positions that there are for them.
pub data Demand {
  top: Int,
  needs: List<Int>,  // for each group
  room: Int,
}

// A quota, and how many of its group have an approval and haven't withdrawn, fixed or not.
pub data Unmet { quota: Quota, eligible: Members }

// The reserved positions, in order. Choosing a line to blame tries many schedules, which share
// this.
pub type Reserved {
  all: List<Int>,
  pub readonly by_group: List<List<Int>>,
  pub readonly reservations: ProofOnly<List<Reservation>>,
}
  claim every position: Int {
    @all.has(position) == any one in @reservations { one.positions.has(position) }
  }
  claim every group, positions in @by_group {
    is_rising(positions) and every position: Int {
      positions.has(position) == is_reserved_for(@reservations, group, position)
    }
  }

// The quotas in the order that they fall due, and the reserved and fixed positions in theirs.
pub type Schedule {
  due: List<Ask>,
  closed: List<Int>,
  reserved: Frozen<Reserved>,
  pub readonly asks: ProofOnly<List<Ask>>,
  pub readonly reservations: ProofOnly<List<Reservation>>,
  pub readonly fixed: ProofOnly<List<Fixed>>,
}
  claim every ask in @due { @asks.has(ask) }
  claim every ask in @asks { @due.has(ask) }
  claim every later in 0..@due.size, at in 0..later { @due[at].top <= @due[later].top }
  claim every position: Int {
    @closed.has(position) == not is_open(@reservations, @fixed, position)
  }
  claim is_rising(@closed)
  claim every ask in @asks { ask.group < @reserved.by_group.size }
  claim @reserved.reservations == @reservations

pub spec fn is_open(reservations: [Reservation], fixed: [Fixed], position: Int) -> Bool {
  (every reservation in reservations { not reservation.positions.has(position) })
    and every one in fixed { one.position != position }
}

pub spec fn is_reserved_for(reservations: [Reservation], group: Int, position: Int) -> Bool {
  any one in reservations { one.group == group and one.positions.has(position) }
}

pub spec fn is_fixed_by(fixed: [Fixed], candidate: Candidate, top: Int) -> Bool {
  any one in fixed { one.candidate == candidate and one.position <= top }
}

// The quota's members who are fixed in its top N.
pub spec fn fixed_for(quota: Quota, groups: [Group], fixed: [Fixed]) -> Int {
  group = groups.get(quota.group) else return 0
  group.members.count(member => is_fixed_by(fixed, member, quota.top))
}

pub spec fn ask_of(quota: Quota, groups: [Group], fixed: [Fixed]) -> Ask {
  least = max(quota.least - fixed_for(quota, groups, fixed), 0)
  Ask { least, top: quota.top, group: quota.group }
}

pub spec fn asks_of(quotas: [Quota], groups: [Group], fixed: [Fixed]) -> List<Ask> {
  quotas.map(quota => ask_of(quota, groups, fixed))
}

pub spec fn asks_in(election: Election) -> List<Ask> {
  asks_of(election.quotas, election.groups, election.fixed)
}

// The open positions from `position` through `top`.
pub spec fn room_in(reservations: [Reservation], fixed: [Fixed], position: Int, top: Int) -> Int {
  range_list(position, top + 1).count(at => is_open(reservations, fixed, at))
}

// The positions from `position` through `top` that are reserved for the group.
pub spec fn reserved_in(reservations: [Reservation], group: Int, position: Int, top: Int) -> Int {
  range_list(position, top + 1).count(at => is_reserved_for(reservations, group, at))
}

// The members that a quota still lacks, but no more than are left, less the positions that are
// reserved for its group from `position` through its N.
pub spec fn Ask.need(
  self,
  reservations: [Reservation],
  progress: [Progress],
  position: Int,
) -> Int {
  members = progress.get(@group) else return 0
  min(@least - members.listed, members.left) - reserved_in(reservations, @group, position, @top)
}

// The largest need among the group's quotas up to `top`, and never below 0.
pub spec fn group_need_from_asks(
  asks: [Ask],
  reservations: [Reservation],
  progress: [Progress],
  position: Int,
  group: Int,
  top: Int,
) -> Int {
  claim result >= 0
  claim every ask in asks {
    if ask.group == group and ask.top <= top {
      ask.need(reservations, progress, position) <= result
    }
  }

  claim result == 0 or any ask in asks {
    ask.group == group and ask.top <= top and ask.need(reservations, progress, position) == result
  }

  last = asks.last() else return 0
  before = group_need_from_asks(asks[..asks.size - 1], reservations, progress, position, group, top)
  if last.group != group or last.top > top { return before }
  max(before, last.need(reservations, progress, position))
}

// All the groups' needs up to `top`, added up.
pub spec fn total_need_from_asks(
  asks: [Ask],
  reservations: [Reservation],
  progress: [Progress],
  position: Int,
  top: Int,
) -> Int {
  range_list(0, progress.size)
    .sum(group => group_need_from_asks(asks, reservations, progress, position, group, top))
}

// The group's need up to `top`, under the election's own quotas.
pub spec fn group_need(
  election: Election,
  progress: [Progress],
  position: Int,
  group: Int,
  top: Int,
) -> Int {
  group_need_from_asks(asks_in(election), election.reservations, progress, position, group, top)
}

// All the groups' needs up to `top`, under the election's own quotas.
pub spec fn total_need(election: Election, progress: [Progress], position: Int, top: Int) -> Int {
  total_need_from_asks(asks_in(election), election.reservations, progress, position, top)
}

// The room that's left through `top` once the needs are met.
pub spec fn Schedule.slack(self, position: Int, progress: [Progress], top: Int) -> Int {
  room_in(@reservations, @fixed, position, top)
    - total_need_from_asks(@asks, @reservations, progress, position, top)
}

// What may be asked of a top's room. It's full if the needs leave none to spare, which holds a
// position, and overfull if they don't fit, which refuses a file.
pub type Crowding = full | overfull

pub spec fn Schedule.is_crowded(
  self,
  crowding: Crowding,
  position: Int,
  progress: [Progress],
  top: Int,
) -> Bool {
  match crowding {
    :full => @slack(position, progress, top) <= 0
    :overfull => @slack(position, progress, top) < 0
  }
}

// The demand has the figures for the first quota's N, from the position onward, that's so crowded.
pub spec fn Schedule.is_first(
  self,
  crowding: Crowding,
  demand: Demand,
  position: Int,
  progress: [Progress],
) -> Bool {
  demand.top >= position
    and (any ask in @asks { ask.top == demand.top })
    and @is_crowded(crowding, position, progress, demand.top)
    and (every ask in @asks {
      if position <= ask.top < demand.top { not @is_crowded(crowding, position, progress, ask.top) }
    })
    and demand.room == room_in(@reservations, @fixed, position, demand.top)
    and demand.needs.size == progress.size
    and every group, need in demand.needs {
      need == group_need_from_asks(@asks, @reservations, progress, position, group, demand.top)
    }
}

// With nobody listed and no end of members left, every K is taken in full.
spec fn in_full(group_count: Size) -> List<Progress> {
  List.filled(group_count, Progress { listed: 0, left: Int.max_value() })
}

// With all that's asked taken in full, no N has more needs than open positions.
pub spec fn leave_room(
  asks: [Ask],
  reservations: [Reservation],
  fixed: [Fixed],
  group_count: Size,
) -> Bool {
  every ask in asks {
    total_need_from_asks(asks, reservations, in_full(group_count), 1, ask.top)
      <= room_in(reservations, fixed, 1, ask.top)
  }
}

// Either none of the quota's members is fixed past its N, or K eligible ones aren't.
pub spec fn is_within_reach(quota: Quota, election: Election) -> Bool {
  group = election.groups.get(quota.group) else return false
  early = fixed_for(quota, election.groups, election.fixed)
  left = group.members.count(
    member => election.is_eligible(member) and not election.is_name_fixed(member)
  )
  early == group.members.count(member => election.is_name_fixed(member))
    or early + left >= quota.least
}

// The fixed names and the quotas can all be honored together.
pub spec fn can_be_met(election: Election) -> Bool {
  are_well_formed(election.reservations, election.quotas, election.groups, election.positions)
    and fixed_are_sound(election)
    and no_position_has_two_groups(election.reservations)
    and (every quota in election.quotas { is_within_reach(quota, election) })
    and leave_room(asks_in(election), election.reservations, election.fixed, election.groups.size)
}

// No N has more needs than room, from the position onward.
pub spec fn needs_fit(election: Election, progress: [Progress], position: Int) -> Bool {
  every ask in asks_in(election) {
    total_need(election, progress, position, ask.top)
      <= room_in(election.reservations, election.fixed, position, ask.top)
  }
}

// The candidate is in a group that has a need at `top`.
pub spec fn is_needed(
  election: Election,
  progress: [Progress],
  candidate: Candidate,
  position: Int,
  top: Int,
) -> Bool {
  any at, group in election.groups {
    group.members.has(candidate) and group_need(election, progress, position, at, top) > 0
  }
}

// The position isn't open, or the candidate is needed at each N whose needs fill the room.
pub spec fn may_take(
  election: Election,
  progress: [Progress],
  candidate: Candidate,
  position: Int,
) -> Bool {
  not is_open(election.reservations, election.fixed, position) or every ask in asks_in(election) {
    room = room_in(election.reservations, election.fixed, position, ask.top)
    if ask.top >= position and total_need(election, progress, position, ask.top) >= room {
      is_needed(election, progress, candidate, position, ask.top)
    }
  }
}

// Returns each group's progress before position 1.
pub fn first_progress(election: Election) -> List<Progress> {
  claim result.size == election.groups.size
  claim every at, group in election.groups {
    result[at].listed == 0
      and result[at].fixed == group.members.count(member => election.is_name_fixed(member))
      and result[at].left == group.members.count(
        member => election.is_eligible(member) and not election.is_name_fixed(member)
      )
  }

  if election.groups.is_empty() { return [] }
  var is_left = List.filled(election.names.size, false)
  for at, ballot in election.ballots {
    for done, candidate in ballot.approved {
      invariant every other, mark in is_left {
        mark
          == (ballot.approved[..done].has(other)
            or any earlier in election.ballots[..at] { earlier.approved.has(other) })
      }

      is_left[candidate] = true
    }
  }

  for candidate in election.withdrawn { is_left[candidate] = false }
  prove every candidate, mark in is_left { mark == election.is_eligible(candidate) }
  var is_fixed = List.filled(election.names.size, false)
  for one in election.fixed { is_fixed[one.candidate] = true }

  prove every candidate, mark in is_fixed { mark == election.is_name_fixed(candidate) }
  election.groups.map(group => Progress {
    fixed: group.members.count(member => is_fixed[member]),
    listed: 0,
    left: group.members.count(member => is_left[member] and not is_fixed[member]),
  })
}

// The winner has moved from left to listed in just the winner's groups.
pub spec fn is_credited(
  after: [Progress],
  before: [Progress],
  groups: [Group],
  winner: Candidate,
) -> Bool {
  after.size == groups.size and before.size == groups.size and every at, group in groups {
    moved = if group.members.has(winner) { 1 } else { 0 }
    after[at].listed == before[at].listed + moved
      and after[at].left == before[at].left - moved
      and after[at].fixed == before[at].fixed
  }
}

// Counts a winner who isn't fixed for all of the winner's groups.
pub fn credit(edit progress: List<Progress>, groups: [Group], winner: Candidate) {
  proved require progress.size == groups.size
  proved require every at, group in groups {
    progress[at].listed <= group.members.size
      and if group.members.has(winner) { progress[at].left > 0 }
  }

  claim never panics
  claim is_credited(progress, old progress, groups, winner)

  for at, group in groups {
    if group.members.has(winner) {
      progress[at] = Progress {
        ..progress[at],
        listed: progress[at].listed + 1,
        left: progress[at].left - 1,
      }
    }
  }
}

pub spec fn Progress.eligible(self) -> Int { @fixed + @listed + @left }

// Returns the quotas whose groups have fewer than K eligible members, in the file's order.
pub fn unmet(quotas: [Quota], progress: [Progress]) -> List<Unmet> {
  proved require every quota in quotas { quota.group < progress.size }
  claim every one in result {
    quotas.has(one.quota)
      and one.eligible == progress[one.quota.group].eligible()
      and one.eligible < one.quota.least
  }

  claim every quota in quotas {
    if progress[quota.group].eligible() < quota.least {
      any one in result { one.quota == quota }
    }
  }

  quotas.filter_map(quota => {
    Progress { fixed, listed, left } = progress[quota.group]
    eligible = fixed + listed + left
    if eligible < quota.least { Unmet { quota, eligible } } else { none }
  })
}

fn count_fixed(quota: Quota, groups: [Group], fixed: [Fixed]) -> Members {
  claim result == fixed_for(quota, groups, fixed)

  if fixed.is_empty() { return 0 }
  groups[quota.group].members.count(
    member => fixed.any(one => one.candidate == member and one.position <= quota.top)
  )
}

// Returns the place of the first quota that can't do without a member who's fixed past its N, and
// how many members it can do without.
pub fn first_out_of_reach(election: Election) -> (Size, Members)? {
  proved require are_well_formed(
    election.reservations, election.quotas, election.groups, election.positions,
  )
  claim (result is none) == every quota in election.quotas { is_within_reach(quota, election) }

  if election.fixed.is_empty() { return none }
  progress = first_progress(election)
  for at, quota in election.quotas {
    Progress { fixed, left, .. } = progress[quota.group]
    spare = max(fixed + left - quota.least, 0)
    if fixed - count_fixed(quota, election.groups, election.fixed) > spare { return (at, spare) }
  }

  none
}

// Returns the positions in order, once each.
fn rising(take positions: List<Int>) -> List<Int> {
  claim is_rising(result)
  claim every position: Int { result.has(position) == (old positions).has(position) }

  positions.sort()
  positions.dedup()
  positions
}

pub fn Reserved.new(reservations: [Reservation], group_count: Size) -> Reserved {
  claim result.by_group.size == group_count and result.reservations == reservations

  var by_group = List.filled(group_count, List<Int>())
  for at, reservation in reservations {
    invariant by_group.size == group_count and every group, positions in by_group, position: Int {
      positions.has(position) == is_reserved_for(reservations[..at], group, position)
    }

    by_group[reservation.group].extend(reservation.positions)
  }

  Reserved {
    all: rising(reservations.flat_map(reservation => reservation.positions)),
    by_group: by_group.map(positions => rising(positions)),
    reservations: proof_only(reservations),
  }
}

// Returns how many of the positions are from `first` through `last`.
fn count_between(positions: [Int], first: Int, last: Int) -> Size {
  proved require is_rising(positions)
  claim never panics
  claim result == range_list(first, last + 1).count(at => positions.has(at))

  if first > last { return 0 }
  before = positions.partition_point(taken => taken < first)
  through = positions.partition_point(taken => taken <= last)
  proof count_by_search(positions, first, last, before, through)
  through - before
}

pub fn Schedule.new(
  quotas: [Quota],
  groups: [Group],
  take reserved: Frozen<Reserved>,
  fixed: [Fixed],
) -> Schedule {
  proved require reserved.by_group.size == groups.size
  proved require every quota in quotas { quota.group < groups.size }
  claim result.asks == asks_of(quotas, groups, fixed)
  claim result.reservations == (old reserved).reservations and result.fixed == fixed

  asks = quotas.map(quota => Ask {
    least: max(quota.least - count_fixed(quota, groups, fixed), 0),
    top: quota.top,
    group: quota.group,
  })

  Schedule {
    due: asks.sorted_by(ask => ask.top),
    closed: rising(reserved.all + fixed.map(one => one.position)),
    asks: proof_only(asks_of(quotas, groups, fixed)),
    reservations: proof_only(reserved.reservations),
    fixed: proof_only(fixed),
    reserved,
  }
}

// Returns the number of open positions from `position` through `top`.
fn Schedule.room(self, position: Int, top: Int) -> Int {
  require 1 <= position <= top
  claim never panics
  claim result == room_in(@reservations, @fixed, position, top)

  top - position + 1 - count_between(@closed, position, top)
}

// Returns what one quota needs of the open positions, from `position` through its N.
fn Schedule.need(self, ask: Ask, position: Int, progress: [Progress]) -> Members {
  proved require ask.group < progress.size and ask.group < @reserved.by_group.size
  claim never panics
  claim result == max(ask.need(@reservations, progress, position), 0)

  lacking = min(ask.least - progress[ask.group].listed, progress[ask.group].left)
  reserved = count_between(@reserved.by_group[ask.group], position, ask.top)
  if lacking > reserved { lacking - reserved } else { 0 }
}

// Each group's need from the first `taken` quotas to fall due, and the sum of those needs.
type Tally { taken: Size = 0, needs: List<Int>, total: i128 = 0 }

// Takes in the rest of the quotas that fall due by `top`. A tally only moves forward, so going
// through all the tops takes each quota once.
fn Schedule.tally_through(self, edit tally: Tally, position: Int, progress: [Progress], top: Int) {
  proved require every ask in @asks { ask.group < progress.size }
  proved require @is_tally(tally, position, progress)
  proved require every ask in @due[..tally.taken] { ask.top <= top }
  claim never panics
  claim @is_tally(tally, position, progress) and @has_taken_through(tally.taken, top)
  claim tally.total == total_need_from_asks(@asks, @reservations, progress, position, top)
  claim every group, need in tally.needs {
    need == group_need_from_asks(@asks, @reservations, progress, position, group, top)
  }

  while @due.get(tally.taken) is some(ask) and ask.top <= top {
    invariant @is_tally(tally, position, progress)
    decreases @due.size - tally.taken

    need = @need(ask, position, progress)
    if need > tally.needs[ask.group] {
      tally.total += need - tally.needs[ask.group]
      tally.needs[ask.group] = need
    }

    tally.taken += 1
  }

  proof tally_is_for_top(self, tally, position, progress, top)
}

// Returns the first quota's N, from the position onward, whose room is full or overfull, as asked.
pub fn Schedule.first_crowded(
  self,
  crowding: Crowding,
  position: Int,
  progress: [Progress],
) -> Demand? {
  require position >= 1
  proved require every ask in @asks { ask.group < progress.size }
  claim never panics
  claim if result is some(demand) {
    @is_first(crowding, demand, position, progress)
  } else {
    every ask in @asks {
      if ask.top >= position { not @is_crowded(crowding, position, progress, ask.top) }
    }
  }

  var tally = Tally { needs: List.filled(progress.size, 0) }
  while @due.get(tally.taken) is some(next) {
    // No top that has been passed is crowded, so the one that's returned is the first.
    invariant every earlier in @due[..tally.taken] {
      earlier.top < position or not @is_crowded(crowding, position, progress, earlier.top)
    }

    decreases @due.size - tally.taken

    @tally_through(edit tally, position, progress, next.top)
    if next.top < position { continue }
    room = @room(position, next.top)
    is_crowded = match crowding {
      :full => tally.total >= room
      :overfull => tally.total > room
    }

    if is_crowded { return Demand { top: next.top, needs: tally.needs, room } }
  }

  none
}

// The code's own "every K in full". It's kept apart from the claims' `in_full`, so that one slip
// can't change both.
const unlimited = Progress { listed: 0, left: Int.max_value() }

// Returns the smallest N for which the quotas ask too much, with every K taken in full.
pub fn Schedule.overdemand(self, group_count: Size) -> Demand? {
  proved require every ask in @asks { ask.group < group_count }
  claim (result is none) == leave_room(@asks, @reservations, @fixed, group_count)

  @first_crowded(:overfull, 1, List.filled(group_count, unlimited))
}

// Returns true if the needs up to `top` fit in its open positions, with every K taken in full.
pub fn Schedule.has_room(self, top: Int, group_count: Size) -> Bool {
  require top >= 1
  proved require every ask in @asks { ask.group < group_count }
  claim result == not @is_crowded(:overfull, 1, in_full(group_count), top)

  var tally = Tally { needs: List.filled(group_count, 0) }
  @tally_through(edit tally, 1, List.filled(group_count, unlimited), top)
  tally.total <= @room(1, top)
}

// Returns the groups that have a need, by their places in the election's list of them.
pub fn Demand.groups(self) -> List<Size> {
  claim every group in result { group < @needs.size and @needs[group] > 0 }
  claim every group, need in @needs {
    if need > 0 { result.has(group) }
  }

  var groups = List<Size>()
  for group, need in @needs {
    if need > 0 { groups.push(group) }
  }

  groups
}

pub fn is_in_any(election: Election, groups: [Size], candidate: Candidate) -> Bool {
  claim result == any group in groups {
    election.groups.get(group) is some(one) and one.members.has(candidate)
  }

  groups.any(group => election.groups[group].members.has(candidate))
}
