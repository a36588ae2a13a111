// The count: one round for each position, which goes to the contender with the lowest level.
import ./election { Candidate, Election }
import ./loads { Level, Loads, Support }

// An eligible candidate in one round.
pub data Contender { candidate: Candidate, support: Support, level: Level }

// What became of a position. `lowest` has all who share the lowest level, so two or more are a tie.
pub type Outcome =
  | filled(winner: Candidate, lowest: List<Candidate>)
  | deadlocked(lowest: List<Candidate>)  // The tiebreak doesn't settle the tie, so the count stops.
  | vacant                               // Nobody is eligible for this reserved position.
  | exhausted                            // Nobody is left for this position, or for any later one.

pub fn Outcome.winner(self) -> Candidate? {
  if self is :filled(winner, _) { winner } else { none }
}

pub data Round {
  position: Int,
  loads_before: Loads,  // what the contenders' levels were solved for
  contenders: List<Contender>,
  outcome: Outcome,
}

pub type Count {
  pub readonly election: Election,
  pub readonly loads: Loads,
  pub readonly outcomes: List<Outcome> = [],  // for each position so far
}

pub fn Count.new(take election: Election) -> Count {
  loads = Loads(election.ballots)
  Count { election, loads }
}

pub fn Count.is_over(self) -> Bool {
  @outcomes.size >= @election.positions or @outcomes.last() is some(:deadlocked(_) | :exhausted)
}

fn Count.is_listed(self, candidate: Candidate) -> Bool {
  @outcomes.any(outcome => outcome.winner() == candidate)
}

fn Count.contenders(self) -> List<Contender> {
  var contenders = List<Contender>()
  for candidate, support in @loads.tally(@election.ballots, @election.names.size) {
    if @is_listed(candidate) or not @election.admits(candidate, @outcomes.size + 1) { continue }
    level = @loads.solve(support) else continue
    contenders.push(Contender { candidate, support, level })
  }

  contenders
}

fn lowest_level(contenders: [Contender]) -> Level? {
  var lowest = (try contenders.first()).level
  for contender in contenders {
    if contender.level.compare(lowest) < 0 { lowest = contender.level }
  }

  lowest
}

// Returns the winner among those with the lowest level. An order can't settle a tie unless it
// names all who are in it.
fn settle(lowest: [Candidate], tiebreak: [Candidate]) -> Candidate? {
  if lowest is [only] { return only }
  if not lowest.all(candidate => tiebreak.has(candidate)) { return none }
  tiebreak.first_where(candidate => lowest.has(candidate))
}

fn decide(election: Election, position: Int, contenders: [Contender]) -> Outcome {
  level = lowest_level(contenders) else {
    return if election.reserved_for(position) is none { :exhausted } else { :vacant }
  }

  lowest = contenders
    .filter(contender => contender.level.compare(level) == 0)
    .map(contender => contender.candidate)
  winner = settle(lowest, election.tiebreak) else return :deadlocked(lowest)
  :filled(winner, lowest)
}

// Decides the next position.
pub fn Count.next_round(edit self) -> Round {
  require not @is_over()

  position = @outcomes.size + 1
  loads_before = copy @loads
  contenders = @contenders()
  outcome = decide(@election, position, contenders)
  if outcome.winner() is some(winner) {
    chosen = contenders.first_where(contender => contender.candidate == winner)
      else panic("the winner is a contender")
    @loads.raise(@election.ballots, winner, chosen.level)
  }

  @outcomes.push(outcome)
  Round { position, loads_before, contenders, outcome }
}
