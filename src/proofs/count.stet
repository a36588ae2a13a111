part of count

// Lemmas about the order of levels.

// Given one of the lowest levels, the others are those that equal it.
proof fn lowest_are_equal(level: Level, contenders: [Contender]) {
  require is_lowest(level, contenders), any contender in contenders { contender.level == level }
  claim every contender in contenders {
    is_lowest(contender.level, contenders) == contender.level.is_at_most(level)
  }
}
