import ./election { Ballot, Fixed, Group, Wording }

fn outcomes_of(take election: Election) -> List<Outcome> {
  var count = Count(election)
  count.finish()
  count.outcomes
}

fn among_four(positions: Int, ballots: [Ballot], tiebreak: [Candidate] = []) -> Election {
  Election { names: ["A", "B", "C", "D"], positions, ballots, tiebreak }
}

test "a minority's candidate comes before the majority's second" {
  ballots = [Ballot { voters: 5, approved: [0, 1] }, Ballot { voters: 1, approved: [0] }]
  election = among_four(3, ballots + [Ballot { voters: 4, approved: [2] }])
  expect outcomes_of(election) == [:filled(0, [0]), :filled(2, [2]), :filled(1, [1])]
}

test "a candidate whom nobody approved is never listed" {
  election = among_four(Int.max_value(), [Ballot { voters: 2, approved: [3] }])
  expect outcomes_of(election) == [:filled(3, [3]), :exhausted]
  expect outcomes_of(among_four(1, [])) == [:exhausted]
}

test "a tie goes to whoever is first in the tiebreak" {
  ballots = [Ballot { voters: 2, approved: [0, 1] }, Ballot { voters: 1, approved: [2] }]

  // In the second round, (1 + 2 × 1/2) / 2 ties with 1 / 1.
  expect outcomes_of(among_four(2, ballots, tiebreak: [3, 2, 1, 0]))
    == [:filled(1, [0, 1]), :filled(2, [0, 2])]
}

test "the count stops at a tie unless the tiebreak names all who are in it" {
  ballots = [Ballot { voters: 2, approved: [0, 1, 2] }]
  expect outcomes_of(among_four(3, ballots)) == [:deadlocked([0, 1, 2])]
  expect outcomes_of(among_four(3, ballots, tiebreak: [1, 0])) == [:deadlocked([0, 1, 2])]
}

test "levels that a float couldn't tell apart aren't a tie" {
  many = 1 << 60
  ballots = [Ballot { voters: many, approved: [0] }, Ballot { voters: many + 1, approved: [1] }]
  expect outcomes_of(among_four(1, ballots, tiebreak: [0, 1])) == [:filled(1, [1])]
}

test "a fixed name waits for its position, however many before it are vacant" {
  ballots = [Ballot { voters: 9, approved: [3] }, Ballot { voters: 1, approved: [0] }]
  election = Election { ..among_four(9, ballots), fixed: [Fixed { position: 4, candidate: 3 }] }
  expect outcomes_of(election) == [:filled(0, [0]), :vacant, :vacant, :filled(3, [3]), :exhausted]
}

// A, B, C and D have 4, 3, 2 and 1 voters, and the quota is for C and D.
fn with_quota(least: Int, top: Int, take fixed: List<Fixed>) -> List<Candidate> {
  ballots = List.filled_by(4, who => Ballot { voters: 4 - who, approved: [who] })
  election = Election {
    ..among_four(4, ballots),
    fixed,
    groups: [Group { members: [2, 3] }],
    quotas: [
      Quota {
        least,
        top,
        group: 0,
        wording: Frozen.of(Wording { name: "youth", member_order: [2, 3] }),
      },
    ],
  }

  outcomes_of(election).filter_map(outcome => outcome.winner())
}

test "a fixed position is no room for a quota" {
  expect with_quota(1, 2, [Fixed { position: 2, candidate: 1 }]) == [2, 1, 0, 3]
}

test "a fixed member counts from the start, but only for a top that has the position" {
  expect with_quota(1, 3, [Fixed { position: 3, candidate: 3 }]) == [0, 1, 3, 2]
  expect with_quota(1, 2, [Fixed { position: 3, candidate: 3 }]) == [0, 2, 3, 1]
  expect with_quota(2, 3, [Fixed { position: 1, candidate: 3 }]) == [3, 0, 2, 1]
}
