// Adds each winner's load in turn, and returns the load that each ballot's voters end up with.
fn loads_after(ballots: [Ballot], winners: [Candidate]) -> List<Text> {
  var loads = Loads(ballots)
  for winner in winners {
    level = loads.solve(loads.tally(ballots, 4)[winner]) else panic("a winner has supporters")
    loads.raise(ballots, winner, level)
  }

  loads.tiers.map(tier => loads.of_tier(tier).text())
}

test "a winner's supporters come out level, and nobody else's load changes" {
  ballots = [
    Ballot { voters: 3, approved: [0] },
    Ballot { voters: 2, approved: [0, 1] },
    Ballot { voters: 4, approved: [1] },
  ]
  expect loads_after(ballots, []) == ["0", "0", "0"]
  expect loads_after(ballots, [0]) == ["1/5", "1/5", "0"]
  expect loads_after(ballots, [0, 1]) == ["1/5", "7/30", "7/30"]
}

test "supporters who are above the level keep their loads, and take no share" {
  // Sharing among all 17 gives 3/17, which is below the first voter's 1. Without that voter it's
  // 1/8, which is below the next six voters' 1/6.
  ballots = [
    Ballot { voters: 1, approved: [0, 2] },
    Ballot { voters: 6, approved: [1, 2] },
    Ballot { voters: 10, approved: [2] },
  ]
  expect loads_after(ballots, [0, 1, 2]) == ["1", "1/6", "1/10"]
}

test "a candidate with no supporters has no level" {
  ballots = [Ballot { voters: 3, approved: [0] }]
  loads = Loads(ballots)
  expect loads.solve(loads.tally(ballots, 2)[1]) is none
}
