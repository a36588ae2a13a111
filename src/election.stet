// What the clerk declares, and how the members voted.

// A place in the election's list of names.
pub type Candidate = Size

pub type Voters = Int where it >= 1

// All the voters who approved the same candidates.
pub data Ballot { voters: Voters, approved: List<Candidate> }
  where every i in 1..approved.size { approved[i - 1] < approved[i] }

pub data Election {
  names: List<Text>,
  positions: Int,
  ballots: List<Ballot>,
  withdrawn: List<Candidate> = [],
  tiebreak: List<Candidate> = [],  // The earlier of two candidates wins a tie between them.
} where positions >= 1

pub fn Election.names_of(self, candidates: [Candidate]) -> Text {
  candidates.map(candidate => @names[candidate]).join(", ")
}
