// Reads the clerk's file, whose format README.md describes. The modules in reading/ each do a part.
import ./election { Election, can_be_counted }
import ./quotas { can_be_met }
import ./reading/ballots { check_voters, read_ballots }
import ./reading/blame { check_reach, check_room }
import ./reading/fixed_names { read_fixed_names }
import ./reading/groups { groups_agree, read_group_rules }
import ./reading/lines { Mistake, agrees_with, read_sections, voters_in }
import ./reading/names { read_candidates, read_roll }

fn missing(heading: Str) -> Mistake {
  Mistake { line_number: none, message: "there's no \"{heading}:\" line" }
}

// Fails with the first Mistake that it finds, so the order of its steps decides which of several
// is reported.
pub fn parse(file: [u8]) -> Election {
  claim if succeeds { can_be_counted(result.ballots, result.names.size) }
  claim if succeeds {
    result.ballots.sum(ballot => ballot.voters) == voters_in(file)
      and agrees_with(file, voters_in(file))
  }

  claim if succeeds {
    groups_agree(result.reservations, result.quotas, result.groups)
  }

  claim if succeeds { can_be_met(result) }

  sections = read_sections(file)
  size_line = sections.positions else fail missing("positions")
  positions = size_line.read_number(size_line.body, "a number of positions")
  candidates = sections.candidates else fail missing("candidates")
  roll = read_roll(candidates)
  ballots = read_ballots(sections.ballots, roll)
  if sections.voters is some(line) { check_voters(line, ballots) }
  withdrawn = if sections.withdrawn is some(line) { read_candidates(line, roll) } else { [] }
  rules = read_group_rules(sections.groups, roll, positions)
  fixed = read_fixed_names(sections.fixed, roll, positions, ballots, withdrawn, rules.reservations)
  check_room(rules, fixed, sections.fixed)

  election = Election {
    names: candidates.read_names().map(name => "{name}"),
    positions,
    ballots,
    withdrawn,
    reservations: rules.reservations,
    fixed,
    groups: rules.groups,
    quotas: rules.quotas,
    tiebreak: if sections.tiebreak is some(line) { read_candidates(line, roll) } else { [] },
  }

  check_reach(election, sections.fixed, rules.quota_lines)
  election
}
