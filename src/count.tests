import ./election { Ballot, Fixed }

fn outcomes_of(take election: Election) -> List<Outcome> {
  var count = Count(election)
  count.finish()
  count.outcomes
}

fn among_four(positions: Int, ballots: [Ballot], tiebreak: [Candidate] = []) -> Election {
  Election { names: ["A", "B", "C", "D"], positions, ballots, tiebreak }
}

test "a minority's candidate comes before the majority's second" {
  ballots = [Ballot { voters: 5, approved: [0, 1] }, Ballot { voters: 1, approved: [0] }]
  election = among_four(3, ballots + [Ballot { voters: 4, approved: [2] }])
  expect outcomes_of(election) == [:filled(0, [0]), :filled(2, [2]), :filled(1, [1])]
}

test "a candidate whom nobody approved is never listed" {
  election = among_four(Int.max_value(), [Ballot { voters: 2, approved: [3] }])
  expect outcomes_of(election) == [:filled(3, [3]), :exhausted]
  expect outcomes_of(among_four(1, [])) == [:exhausted]
}

test "a tie goes to whoever is first in the tiebreak" {
  ballots = [Ballot { voters: 2, approved: [0, 1] }, Ballot { voters: 1, approved: [2] }]

  // In the second round, (1 + 2 × 1/2) / 2 ties with 1 / 1.
  expect outcomes_of(among_four(2, ballots, tiebreak: [3, 2, 1, 0]))
    == [:filled(1, [0, 1]), :filled(2, [0, 2])]
}

test "the count stops at a tie unless the tiebreak names all who are in it" {
  ballots = [Ballot { voters: 2, approved: [0, 1, 2] }]
  expect outcomes_of(among_four(3, ballots)) == [:deadlocked([0, 1, 2])]
  expect outcomes_of(among_four(3, ballots, tiebreak: [1, 0])) == [:deadlocked([0, 1, 2])]
}

test "levels that a float couldn't tell apart aren't a tie" {
  many = 1 << 60
  ballots = [Ballot { voters: many, approved: [0] }, Ballot { voters: many + 1, approved: [1] }]
  expect outcomes_of(among_four(1, ballots, tiebreak: [0, 1])) == [:filled(1, [1])]
}

test "a fixed name waits for its position, however many before it are vacant" {
  ballots = [Ballot { voters: 9, approved: [3] }, Ballot { voters: 1, approved: [0] }]
  election = Election { ..among_four(9, ballots), fixed: [Fixed { position: 4, candidate: 3 }] }
  expect outcomes_of(election) == [:filled(0, [0]), :vacant, :vacant, :filled(3, [3]), :exhausted]
}
