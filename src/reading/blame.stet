// Refuses quotas and fixed names that can't all be honored, and works out which line is at fault.
import ../election { Election, Fixed, are_well_formed }
import ../quotas { Demand, Schedule, asks_of, is_within_reach, leave_room }
import ./groups { GroupRules, QuotaLine }
import ./lines { Line, Mistake }

// Returns the smallest top of which the first `quota_count` quotas ask too much.
fn overdemand(rules: GroupRules, quota_count: Size, fixed: [Fixed]) -> Demand? {
  proved require every quota in rules.quotas { quota.group < rules.groups.size }
  claim (result is none) == leave_room(
    asks_of(rules.quotas[..quota_count], rules.groups, fixed),
    rules.reservations,
    fixed,
    rules.groups.size,
  )

  Schedule(rules.quotas[..quota_count], rules.groups, rules.reservations, fixed)
    .overdemand(rules.groups.size)
}

// Returns the place of the last fixed name that makes `top` too small, after those above it left
// it room. Returns none if the quotas ask too much wherever the fixed names are cut off.
fn find_culprit(rules: GroupRules, quota_count: Size, fixed: [Fixed], top: Int) -> Size? {
  proved require every quota in rules.quotas { quota.group < rules.groups.size }

  // Fixing a member of two groups can make room, so a binary search wouldn't do.
  cuts = List.filled_by(fixed.size, at => at)
  if not cuts.any(at => overdemand(rules, quota_count, fixed[..at]) is none) { return none }
  cuts.find_last_where(
    at => Schedule(rules.quotas[..quota_count], rules.groups, rules.reservations, fixed[..at])
      .has_room(top, rules.groups.size)
  )
}

fn cramped_top(demand: Demand) -> Text {
  open = if demand.room == 1 { "1 open position" } else { "{demand.room} open positions" }
  "the top {demand.top}, which has {open}"
}

// Refuses the first quota line that, with those above it, asks too much, or else the fixed line
// that took their room.
pub fn check_room(rules: GroupRules, fixed: [Fixed], fixed_lines: [Line]) {
  proved require every quota in rules.quotas { quota.group < rules.groups.size }
  claim succeeds == leave_room(
    asks_of(rules.quotas, rules.groups, fixed),
    rules.reservations,
    fixed,
    rules.groups.size,
  )

  if rules.quotas.is_empty() or overdemand(rules, rules.quotas.size, fixed) is none { return }

  // Another line never lowers a need, so all the lines that fit come first.
  line = rules.quota_lines[
    rules.quota_lines.partition_point(one => overdemand(rules, one.quotas_so_far, fixed) is none)
  ]
  demand = overdemand(rules, line.quotas_so_far, fixed) else panic("this line asks too much")

  if find_culprit(rules, line.quotas_so_far, fixed, demand.top) is some(at) {
    fail fixed_lines[at].mistake(
      "with the names that are fixed, the quotas up to line {line.number} ask too much of {cramped_top(demand)}"
    )
  }

  fail Mistake {
    line_number: line.number,
    message: "the quotas so far ask too much of {cramped_top(demand)}",
  }
}

// Refuses the fixed line that puts one member too many past a quota's N.
pub fn check_reach(election: Election, fixed_lines: [Line], quota_lines: [QuotaLine]) {
  proved require are_well_formed(
    election.reservations, election.quotas, election.groups, election.positions,
  )
  claim succeeds == every quota in election.quotas { is_within_reach(quota, election) }

  (place, spare) = quotas.first_out_of_reach(election) else return
  quota = election.quotas[place]
  members = election.groups[quota.group].members
  var late = List<Line>()
  for at, one in election.fixed {
    if one.position > quota.top and members.has(one.candidate) { late.push(fixed_lines[at]) }
  }

  quota_line = quota_lines[quota_lines.partition_point(one => one.quotas_so_far <= place)]
  fail late[spare].mistake(
    "the quota on line {quota_line.number} needs \"{late[spare].body}\" in the top {quota.top}"
  )
}
