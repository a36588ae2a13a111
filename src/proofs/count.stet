part of count

// Lemmas about the order of levels.

proof fn is_transitive(a: Level, b: Level, c: Level) {
  claim if a.is_at_most(b) and b.is_at_most(c) { a.is_at_most(c) }
}

// Given one of the lowest levels, the others are those that equal it.
proof fn lowest_are_equal(level: Level, contenders: [Contender]) {
  require is_lowest(level, contenders), any contender in contenders { contender.level == level }
  claim every contender in contenders {
    is_lowest(contender.level, contenders) == contender.level.is_at_most(level)
  }

  prove every contender in contenders, other in contenders {
    if contender.level.is_at_most(level) { contender.level.is_at_most(other.level) }
  } by {
    is_transitive(contender.level, level, other.level)
  }
}
