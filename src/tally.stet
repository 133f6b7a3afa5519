// The answers that were given at one strength.

// No test is longer than this, however the answers fall.
pub const max_rounds = 50

pub type Count = Int where 0 <= it <= max_rounds
pub data Tally { right: Count = 0, missed: Count = 0 } where right + missed <= max_rounds

pub fn Tally.tries(self) -> Count { @right + @missed }

// A lead is how far the right answers are ahead of the misses. It's negative if they're behind.
pub fn Tally.lead(self) -> Int { @right - @missed }

pub fn total_lead(tallies: [Tally]) -> Int { tallies.sum(tally => tally.lead()) }
