part of quotas

// Lemmas that connect the schedule's sorted lists to the needs and the room.

spec fn is_rising(positions: [Int]) -> Bool {
  every later in 0..positions.size, at in 0..later { positions[at] < positions[later] }
}

// The positions in a range are those that lie between two binary searches.
proof fn count_by_search(positions: [Int], first: Int, last: Int, before: Int, through: Int) {
  require is_rising(positions), first <= last + 1
  require 0 <= before <= positions.size, 0 <= through <= positions.size
  require every at, taken in positions {
    (at < before) == (taken < first) and (at < through) == (taken <= last)
  }

  decreases last - first + 1
  claim range_list(first, last + 1).count(at => positions.has(at)) == through - before

  if first <= last {
    if through > 0 and positions[through - 1] == last {
      count_by_search(positions, first, last - 1, before, through - 1)
    } else {
      count_by_search(positions, first, last - 1, before, through)
    }
  }
}

// The tally's figures are right for the quotas that it has taken.
spec fn Schedule.is_tally(self, tally: Tally, position: Int, progress: [Progress]) -> Bool {
  tally.taken <= @due.size
    and tally.needs.size == progress.size
    and tally.total == tally.needs.sum()
    and 0 <= tally.total <= tally.taken * Int.max_value()
    and every group, need in tally.needs {
      need == group_need_from_asks(
        @due[..tally.taken],
        @reservations,
        progress,
        position,
        group,
        Int.max_value(),
      )
    }
}

// The first `taken` quotas are just those that fall due by `top`.
spec fn Schedule.has_taken_through(self, taken: Int, top: Int) -> Bool {
  every at, ask in @due { (at < taken) == (ask.top <= top) }
}

// Once the last quota that's due by some N is taken in, the needs are those for that N.
proof fn tally_is_for_top(
  schedule: Schedule,
  tally: Tally,
  position: Int,
  progress: [Progress],
  top: Int,
) {
  require schedule.is_tally(tally, position, progress), schedule.has_taken_through(tally.taken, top)
  claim every group, need in tally.needs {
    need
      == group_need_from_asks(schedule.asks, schedule.reservations, progress, position, group, top)
  }

  claim tally.total
    == total_need_from_asks(schedule.asks, schedule.reservations, progress, position, top)
}

// Before position 1, no need is more than the K that it comes from.
pub proof fn needs_fit_at_first(election: Election, progress: [Progress]) {
  require can_be_met(election), progress.size == election.groups.size
  claim needs_fit(election, progress, 1)
}

// The winner is a member of any group that the position is reserved for.
pub spec fn is_for_winner(election: Election, position: Int, winner: Candidate) -> Bool {
  every at, group in election.groups {
    if is_reserved_for(election.reservations, at, position) { group.members.has(winner) }
  }
}

// A winner never raises a need, and lowers that of each of the winner's groups that has one.
proof fn needs_fall(
  election: Election,
  before: [Progress],
  after: [Progress],
  winner: Candidate,
  position: Int,
  top: Int,
  count: Int,
) {
  require is_credited(after, before, election.groups, winner), 0 <= count <= election.groups.size
  require is_for_winner(election, position, winner)
  decreases count

  spec helps = is_open(election.reservations, election.fixed, position) and any at in 0..count {
    election.groups[at].members.has(winner) and group_need(election, before, position, at, top) > 0
  }

  claim range_list(0, count).sum(group => group_need(election, after, position + 1, group, top))
      + (if helps { 1 } else { 0 })
    <= range_list(0, count).sum(group => group_need(election, before, position, group, top))

  if count > 0 {
    needs_fall(election, before, after, winner, position, top, count - 1)
  }
}

// A position takes one from the room, so where there's none to spare, its winner has to meet a
// need.
pub proof fn needs_fit_after_win(
  election: Election,
  before: [Progress],
  after: [Progress],
  winner: Candidate,
  position: Int,
) {
  require needs_fit(election, before, position), may_take(election, before, winner, position)
  require is_credited(after, before, election.groups, winner)
  require is_for_winner(election, position, winner)
  claim needs_fit(election, after, position + 1)

  prove every ask in asks_in(election) {
    total_need(election, after, position + 1, ask.top)
      <= room_in(election.reservations, election.fixed, position + 1, ask.top)
  } by {
    needs_fall(election, before, after, winner, position, ask.top, election.groups.size)
  }
}

pub proof fn needs_fit_after_closed(election: Election, progress: [Progress], position: Int) {
  require needs_fit(election, progress, position),
    not is_open(election.reservations, election.fixed, position)
  require every at, members in progress {
    if is_reserved_for(election.reservations, at, position) { members.left == 0 }
  }

  claim needs_fit(election, progress, position + 1)
}

pub proof fn needs_fit_with_nobody_left(election: Election, progress: [Progress], position: Int) {
  require every members in progress { members.left == 0 }
  claim needs_fit(election, progress, position)
}

proof fn need_is_part_of_needs(
  election: Election,
  progress: [Progress],
  position: Int,
  group: Int,
  top: Int,
  count: Int,
) {
  require 0 <= count
  decreases count
  claim range_list(0, count).sum(one => group_need(election, progress, position, one, top))
    >= if 0 <= group < count { group_need(election, progress, position, group, top) } else { 0 }

  if count > 0 {
    need_is_part_of_needs(election, progress, position, group, top, count - 1)
  }
}

// Past a quota's N there's no room, and so no need.
pub proof fn nothing_lacks_past_top(
  election: Election,
  progress: [Progress],
  position: Int,
  ask: Ask,
) {
  require needs_fit(election, progress, position), asks_in(election).has(ask)
  require ask.top < position, ask.group < progress.size
  claim progress[ask.group].listed >= ask.least or progress[ask.group].left == 0

  need_is_part_of_needs(election, progress, position, ask.group, ask.top, progress.size)
}

// At an open position, needs that fill the room can't all be 0.
pub proof fn some_group_has_a_need(
  election: Election,
  progress: [Progress],
  position: Int,
  top: Int,
) {
  require is_open(election.reservations, election.fixed, position), position <= top
  require total_need(election, progress, position, top)
    >= room_in(election.reservations, election.fixed, position, top)
  claim any group in 0..progress.size { group_need(election, progress, position, group, top) > 0 }
}
