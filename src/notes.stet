// What the list and the worksheet say about positions, so that each thing is decided once.
import ./election { Election }

// Returns what limits who may take a position, or none if nothing does. `held_for` has the groups
// that it's held for, if any. Only an open position is held, and no fixed one is reserved, so at
// most one of these applies.
pub fn restriction(election: Election, position: Int, held_for: [Size]) -> Text? {
  if election.reservation_at(position) is some(reservation) {
    return "reserved for {reservation.wording.name}"
  }

  if election.is_position_fixed(position) { return "fixed" }
  if held_for.is_empty() { return none }

  // The groups have the order and the spelling of their first quota lines.
  firsts = held_for.filter_map(group => election.groups[group].first_quota).sorted()
  "held for {firsts.map(first => election.quotas[first].wording.name).join(" or ")}"
}

// Why a position stays vacant while the count goes on, with the list's remark and the worksheet's
// reason.
pub table Vacancy   | remark: Str                | reason: Str {
  only_fixed_left   | "nobody else is left"      | "Only names fixed further down are left."
  no_member         | "none of them is eligible" | "Each of the group is listed, has withdrawn or has no approvals."
  no_unfixed_member | "none of them is eligible" | "Each of the group is listed, is fixed further down, has withdrawn or has no approvals."
}

// Returns the reason for a position whose outcome was :vacant.
pub fn vacancy(election: Election, position: Int) -> Vacancy {
  if election.reservation_at(position) is none { return :only_fixed_left }
  if election.is_any_fixed_after(position) { :no_unfixed_member } else { :no_member }
}

pub fn positions_text(positions: [Int]) -> Text {
  positions.map(position => "{position}").join(", ")
}
