// The three blotters of a round.

pub table Blotter | letter: Str {
  a               | "A"
  b               | "B"
  c               | "C"
}
