// What the clerk declares, and how the members voted.

// A place in the election's list of names.
pub type Candidate = Size

pub type Voters = Int where it >= 1

// All the voters who approved the same candidates.
pub data Ballot { voters: Voters, approved: List<Candidate> }
  where every i in 1..approved.size { approved[i - 1] < approved[i] }
