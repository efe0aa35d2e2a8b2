// Exact ranges of clock offsets.

pub const ticks_per_second = 1 << 32

// How far a server's clock is ahead of a monitor's, in ticks. It's negative if the server is
// behind.
pub type Offset = i128 where -0x1_0000_0000_0000_0000 < it < 0x1_0000_0000_0000_0000

// Both ends are included.
pub data Range { low: Offset, high: Offset } where low <= high

pub fn Range.holds(self, offset: Offset) -> Bool { @low <= offset <= @high }
