// What the quotas still need, and when that makes them step in.
import ./election { Candidate, Election, Group, Quota, Reservation }

// How many of a group's members are listed, and how many are left. One is left who has an approval,
// hasn't withdrawn and isn't listed yet.
pub data Progress { listed: Members, left: Members }
pub type Members = Int where it >= 0

// The groups' needs through position `top`, and the open positions that there are for them.
pub data Demand {
  top: Int,
  needs: List<Int>,  // for each group
  room: Int,
}

// A quota, and how many of its group's members were left before position 1.
pub data Unmet { quota: Quota, eligible: Members }

// The quotas in the order that they fall due, and the reserved positions in theirs.
pub type Schedule { quotas: List<Quota>, reserved: List<Int> }

// Returns each group's progress before position 1.
pub fn first_progress(election: Election) -> List<Progress> {
  if election.groups.is_empty() { return [] }
  var is_left = List.filled(election.names.size, false)
  for ballot in election.ballots {
    for candidate in ballot.approved { is_left[candidate] = true }
  }

  for candidate in election.withdrawn { is_left[candidate] = false }
  election.groups.map(group => Progress {
    listed: 0,
    left: group.members.count(member => is_left[member]),
  })
}

// Counts a winner for all of the winner's groups.
pub fn credit(edit progress: List<Progress>, groups: [Group], winner: Candidate) {
  for at, group in groups {
    if group.members.has(winner) {
      progress[at] = Progress { listed: progress[at].listed + 1, left: progress[at].left - 1 }
    }
  }
}

// Returns the quotas whose groups have fewer than K eligible members, in the file's order.
pub fn unmet(quotas: [Quota], progress: [Progress]) -> List<Unmet> {
  quotas.filter_map(quota => {
    eligible = progress[quota.group].listed + progress[quota.group].left
    if eligible < quota.least { Unmet { quota, eligible } } else { none }
  })
}

pub fn Schedule.new(quotas: [Quota], reservations: [Reservation]) -> Schedule {
  var reserved = reservations.flat_map(reservation => reservation.positions)
  reserved.sort()
  reserved.dedup()
  Schedule { quotas: quotas.sorted_by(quota => quota.top), reserved }
}

// Returns the number of open positions from `position` through `top`.
fn Schedule.room(self, position: Int, top: Int) -> Int {
  before = @reserved.partition_point(taken => taken < position)
  through = @reserved.partition_point(taken => taken <= top)
  top - position + 1 - (through - before)
}

// Returns the first quota's N, from the position onward, at which the groups' needs add up to the
// room and `excess` more, or to more than that.
pub fn Schedule.first_reaching(self, position: Int, progress: [Progress], excess: u8) -> Demand? {
  var needs = List.filled(progress.size, 0), total: i128 = 0
  for at, quota in @quotas {
    need = min(quota.least - progress[quota.group].listed, progress[quota.group].left)
    if need > needs[quota.group] {
      total += need - needs[quota.group]
      needs[quota.group] = need
    }

    is_last_for_top = at + 1 == @quotas.size or @quotas[at + 1].top > quota.top
    if not is_last_for_top or quota.top < position { continue }
    room = @room(position, quota.top)
    if total - excess >= room { return Demand { top: quota.top, needs, room } }
  }

  none
}

// Returns the smallest N for which the quotas ask too much, with every K taken in full.
pub fn Schedule.overdemand(self, group_count: Size) -> Demand? {
  @first_reaching(
    1,
    List.filled(group_count, Progress { listed: 0, left: Int.max_value() }),
    excess: 1,
  )
}

// Returns the groups that have a need, by their places in the election's list of them.
pub fn Demand.groups(self) -> List<Size> {
  var groups = List<Size>()
  for group, need in @needs {
    if need > 0 { groups.push(group) }
  }

  groups
}

pub fn is_in_any(election: Election, groups: [Size], candidate: Candidate) -> Bool {
  groups.any(group => election.groups[group].members.has(candidate))
}
