part of quotas

// Lemmas that connect the schedule's sorted lists to the needs and the room.

spec fn is_rising(positions: [Int]) -> Bool {
  every later in 0..positions.size, at in 0..later { positions[at] < positions[later] }
}

// The room is all the positions but the reserved ones that lie between two binary searches.
proof fn room_by_search(schedule: Schedule, position: Int, top: Int, before: Int, through: Int) {
  require position <= top + 1, top <= Int.max_value(), position >= 1
  require 0 <= before <= schedule.reserved.size, 0 <= through <= schedule.reserved.size
  require every at, taken in schedule.reserved {
    (at < before) == (taken < position) and (at < through) == (taken <= top)
  }

  decreases top - position + 1
  claim room_in(schedule.reservations, position, top) == top - position + 1 - (through - before)
  claim before <= through

  if position <= top {
    if through > 0 and schedule.reserved[through - 1] == top {
      room_by_search(schedule, position, top - 1, before, through - 1)
    } else {
      room_by_search(schedule, position, top - 1, before, through)
    }
  }
}

// Once the last quota with some N is taken in, the needs are those for that N.
proof fn needs_so_far(schedule: Schedule, progress: [Progress], at: Int, needs: [Int]) {
  require 0 <= at < schedule.due.size, needs.size == progress.size
  require at + 1 == schedule.due.size or schedule.due[at + 1].top > schedule.due[at].top
  require every group, need in needs {
    need == need_of(schedule.due[..at + 1], progress, group, Int.max_value())
  }

  spec top = schedule.due[at].top
  claim every group, need in needs { need == need_of(schedule.quotas, progress, group, top) }
  claim needs.sum() == needs_of(schedule.quotas, progress, top)
}

// Before position 1, no need is more than the K that it comes from.
pub proof fn needs_fit_at_first(election: Election, progress: [Progress]) {
  require can_be_met(election), progress.size == election.groups.size
  claim needs_fit(election, progress, 1)
}

proof fn room_shrinks(reservations: [Reservation], position: Int, top: Int) {
  claim room_in(reservations, position + 1, top)
    == room_in(reservations, position, top)
      - if position <= top and is_open(reservations, position) { 1 } else { 0 }
}

// A winner never raises a need, and lowers that of each of the winner's groups that has one.
proof fn needs_fall(
  election: Election,
  before: [Progress],
  after: [Progress],
  winner: Candidate,
  top: Int,
  count: Int,
) {
  require is_credited(after, before, election.groups, winner), 0 <= count <= election.groups.size
  decreases count

  spec helps = any at in 0..count {
    election.groups[at].members.has(winner) and need_of(election.quotas, before, at, top) > 0
  }

  claim range_list(0, count).sum(group => need_of(election.quotas, after, group, top))
      + (if helps { 1 } else { 0 })
    <= range_list(0, count).sum(group => need_of(election.quotas, before, group, top))

  if count > 0 { needs_fall(election, before, after, winner, top, count - 1) }
}

// A position takes one from the room, so where there's none to spare, its winner has to meet a
// need.
pub proof fn needs_fit_after_win(
  election: Election,
  before: [Progress],
  after: [Progress],
  winner: Candidate,
  position: Int,
) {
  require needs_fit(election, before, position), may_take(election, before, winner, position)
  require is_credited(after, before, election.groups, winner)
  claim needs_fit(election, after, position + 1)

  prove every quota in election.quotas {
    needs_of(election.quotas, after, quota.top)
      <= room_in(election.reservations, position + 1, quota.top)
  } by {
    needs_fall(election, before, after, winner, quota.top, election.groups.size)
  }
}

pub proof fn needs_fit_after_vacancy(election: Election, progress: [Progress], position: Int) {
  require needs_fit(election, progress, position), not is_open(election.reservations, position)
  claim needs_fit(election, progress, position + 1)
}

proof fn need_is_part_of_needs(
  quotas: [Quota],
  progress: [Progress],
  group: Int,
  top: Int,
  count: Int,
) {
  require 0 <= count
  decreases count
  claim range_list(0, count).sum(one => need_of(quotas, progress, one, top))
    >= if 0 <= group < count { need_of(quotas, progress, group, top) } else { 0 }

  if count > 0 {
    need_is_part_of_needs(quotas, progress, group, top, count - 1)
  }
}

// Past a quota's N there's no room, and so no need.
pub proof fn nothing_lacks_past_top(
  election: Election,
  progress: [Progress],
  position: Int,
  quota: Quota,
) {
  require needs_fit(election, progress, position), election.quotas.has(quota)
  require quota.top < position, quota.group < progress.size
  claim progress[quota.group].listed >= quota.least or progress[quota.group].left == 0

  need_is_part_of_needs(election.quotas, progress, quota.group, quota.top, progress.size)
}

// At an open position, needs that fill the room can't all be 0.
pub proof fn some_group_has_a_need(
  election: Election,
  progress: [Progress],
  position: Int,
  top: Int,
) {
  require is_open(election.reservations, position), position <= top
  require needs_of(election.quotas, progress, top) >= room_in(election.reservations, position, top)
  claim any group in 0..progress.size { need_of(election.quotas, progress, group, top) > 0 }

  room_shrinks(election.reservations, position, top)
}

// A later N only has more needs.
pub proof fn stays_needed(
  election: Election,
  progress: [Progress],
  candidate: Candidate,
  top: Int,
  later: Int,
) {
  require top <= later
  claim if is_needed(election, progress, candidate, top) {
    is_needed(election, progress, candidate, later)
  }
}
