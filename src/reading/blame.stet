// Refuses quotas and fixed names that can't all be honored, and works out which line is at fault.
import ../election { Election, Fixed, Group, Quota, are_well_formed }
import ../quotas { Demand, Reserved, Schedule, asks_of, is_within_reach, leave_room }
import ./groups { GroupRules, QuotaLine }
import ./lines { Line, Mistake }

// Returns the smallest top of which these quotas ask too much.
fn overdemand(
  asked: [Quota],
  groups: [Group],
  reserved: Frozen<Reserved>,
  fixed: [Fixed],
) -> Demand? {
  proved require reserved.by_group.size == groups.size
  proved require every quota in asked { quota.group < groups.size }
  claim (result is none)
    == leave_room(asks_of(asked, groups, fixed), reserved.reservations, fixed, groups.size)

  Schedule(asked, groups, reserved, fixed).overdemand(groups.size)
}

// Returns the place of the last fixed name that makes `top` too small, after those above it left
// it room. Returns none if the quotas ask too much wherever the fixed names are cut off.
fn find_culprit(
  asked: [Quota],
  groups: [Group],
  reserved: Frozen<Reserved>,
  fixed: [Fixed],
  top: Int,
) -> Size? {
  proved require reserved.by_group.size == groups.size
  proved require every quota in asked { quota.group < groups.size }

  // Fixing a member of two groups can make room, so a binary search wouldn't do.
  cuts = List.filled_by(fixed.size, at => at)
  if not cuts.any(at => overdemand(asked, groups, reserved, fixed[..at]) is none) { return none }
  for at in reverse 0..fixed.size {
    if Schedule(asked, groups, reserved, fixed[..at]).has_room(top, groups.size) { return at }
  }

  none
}

fn cramped_top(demand: Demand) -> Text {
  open = if demand.room == 1 { "1 open position" } else { "{demand.room} open positions" }
  "the top {demand.top}, which has {open}"
}

// Refuses the first quota line that, with those above it, asks too much, or else the fixed line
// that took their room.
pub fn check_room(rules: GroupRules, fixed: [Fixed], fixed_lines: [Line]) {
  proved require every quota in rules.quotas { quota.group < rules.groups.size }
  claim succeeds == leave_room(
    asks_of(rules.quotas, rules.groups, fixed),
    rules.reservations,
    fixed,
    rules.groups.size,
  )

  if rules.quotas.is_empty() { return }
  groups = rules.groups
  reserved = Frozen.of(Reserved(rules.reservations, groups.size))
  if overdemand(rules.quotas, groups, reserved, fixed) is none { return }

  // Another line never lowers a need, so all the lines that fit come first.
  lines_that_fit = rules.quota_lines.partition_point(
    one => overdemand(rules.quotas[..one.quotas_so_far], groups, reserved, fixed) is none
  )
  line = rules.quota_lines[lines_that_fit]
  asked = rules.quotas[..line.quotas_so_far]
  demand = overdemand(asked, groups, reserved, fixed) else panic("this line asks too much")

  if find_culprit(asked, groups, reserved, fixed, demand.top) is some(at) {
    fail fixed_lines[at].mistake(
      "with the names that are fixed, the quotas up to line {line.number} ask too much of {cramped_top(demand)}"
    )
  }

  fail Mistake {
    line_number: line.number,
    message: "the quotas so far ask too much of {cramped_top(demand)}",
  }
}

// Refuses the fixed line that puts one member too many past a quota's N.
pub fn check_reach(election: Election, fixed_lines: [Line], quota_lines: [QuotaLine]) {
  proved require are_well_formed(
    election.reservations, election.quotas, election.groups, election.positions,
  )
  claim succeeds == every quota in election.quotas { is_within_reach(quota, election) }

  (place, spare) = quotas.first_out_of_reach(election) else return
  quota = election.quotas[place]
  members = election.groups[quota.group].members
  var late = List<Line>()
  for at, one in election.fixed {
    if one.position > quota.top and members.has(one.candidate) { late.push(fixed_lines[at]) }
  }

  quota_line = quota_lines[quota_lines.partition_point(one => one.quotas_so_far <= place)]
  fail late[spare].mistake(
    "the quota on line {quota_line.number} needs \"{late[spare].body}\" in the top {quota.top}"
  )
}
