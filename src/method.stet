// The worksheet's account of the method, which has only the rules that the election uses.
//
// A supporter can only be above a level once a reservation, a hold or a fixed name has passed over
// a lower one. So `basics` doesn't mention it, and the texts for those three rules each do.
import ./election { Election }
import ./notes { positions_text }
import ./quotas { Reserved }

// A text that begins with an empty line is a new paragraph. The others go on from the one before.
const basics = """
  The contenders for a position are the candidates who have an approval, haven't
  withdrawn and aren't listed yet. If it's reserved, they must be in its group.

  Every voter starts with a load of 0. Each winner adds 1, shared among the
  winner's supporters so that their loads come out level. A contender's level is

      (1 + the loads that the supporters already carry) / the number of supporters

  and the lowest level wins. L1 is the winning level for position 1, and so on.
  Only the exact fractions are compared. The decimals are there to guide the eye.
  """

const on_reservations = """
  After a reserved position, a supporter may already carry more than a level.
  That voter keeps the load, and is left out of both the sum and the number.
  """

// Its first two lines cover reserved positions too, so it takes the place of `on_reservations`.
const on_quotas = """
  After a reserved or held position, a supporter may already carry more than a
  level. That voter keeps the load, and is left out of the sum and the number.

  A quota of K in top N asks for at least K of a group in positions 1 to N. Once
  listed, in any position, a member counts for all their groups. Before each open
  (unreserved) position, take each quota's N from there onward, smallest first.

      A group's need is the most members still lacking from any of its quotas up
      to that N, but no more than its members who are left: those who have an
      approval, haven't withdrawn and aren't listed.

      The room is the number of open positions from this one through N.

  At the first N where the needs add up to the room, the position is held for the
  groups that have a need there, and only their members contend. It isn't called
  held if that shuts out nobody who's left. A quota is not met if its group had
  fewer than K members left before position 1. No position is kept empty for it.
  """

const on_reserved_in_advance = """

  A position that's reserved for a group counts toward that group's quotas in
  advance, which lowers its need. For each quota, take the members still lacking,
  but no more than are left. Subtract the positions reserved for that group, from
  this one through the quota's own N. The group's need is the largest of these
  among its quotas up to the N in question, and never below 0. The room stays the
  same. A position reserved for another group fills no need in advance, even if
  they share members. These are the positions that count in advance:
  """

const on_fixed_names = """

  A fixed name takes its position, whatever the levels, and contends for no other
  position, open or reserved. When the count reaches that position, and not
  before, the name's supporters share 1, as for any winner. There or later, a
  supporter may already carry more than a level. That voter keeps the load, and
  is left out of the sum and the number. If only names fixed further down are
  left for an open position, it stays vacant and the count goes on.
  """

const on_fixed_names_with_quotas = """

  For the quotas, a fixed position isn't open, and a fixed name isn't among those
  who are left. A member who's fixed in a quota's top N counts toward it from the
  start, both for its need and for whether it's met.
  """

// Returns a line for each group that has both quotas and reserved positions. The declarations may
// spell such a group in several ways, and an observer shouldn't have to guess which are the same.
fn reserved_lines(election: Election) -> List<Text> {
  if election.quotas.is_empty() { return [] }

  var lines = List<Text>()
  reserved = Reserved(election.reservations, election.groups.size)
  for first in election.first_quotas() {
    quota = election.quotas[first]
    positions = reserved.by_group[quota.group]
    if positions.is_empty() { continue }
    lines.push("    Reserved for {quota.wording.name}: {positions_text(positions)}")
  }

  lines
}

// Returns the lines of the METHOD section, without its heading.
pub fn text(election: Election) -> Text {
  has_quotas = not election.quotas.is_empty()
  has_fixed_names = not election.fixed.is_empty()
  in_advance = reserved_lines(election)

  var parts: List<Text> = [basics]
  if has_quotas { parts.push(on_quotas) }
  if not has_quotas and not election.reservations.is_empty() { parts.push(on_reservations) }
  if not in_advance.is_empty() {
    parts.push("{on_reserved_in_advance}\n\n{in_advance.join("\n")}")
  }

  if has_fixed_names { parts.push(on_fixed_names) }
  if has_fixed_names and has_quotas { parts.push(on_fixed_names_with_quotas) }
  parts.join("\n")
}
