// Bounds a redraft's time, by counting the work that it may have to repeat. A try is one offer's
// turn at getting other days for its deal: by moving, or by coming back alone or with others.

// This allows 5 rounds of four full flyers, or 100 rounds of 20 offers.
pub const max_tries = 2_000

pub type Tries { pub readonly made: Size }

pub fn Tries.new() -> Tries { Tries { made: 0 } }

// Counts a round, in which each of this many offers had a try. A round is never cut short, so the
// last one may go past the limit.
pub fn Tries.count_round(edit self, offer_count: Size) { @made += offer_count }

pub fn Tries.are_left(self) -> Bool { @made < max_tries }

pub fn Tries.are_half_used(self) -> Bool { @made >= max_tries / 2 }
