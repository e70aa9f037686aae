// Times, as whole seconds on the mission's clock. It has no leap seconds, like GPS time.

pub const max_second = 9_999_999_999

pub type Second = Int where 0 <= it <= max_second

// A second, or the one after the last.
pub type Boundary = Int where 0 <= it <= max_second + 1

// The seconds from one position to the next, in a track that isn't given at every second.
pub type Step = Int where 2 <= it <= 3600

// The length of a message frame. Frames begin at the seconds that are multiples of it.
pub type Frame = Int where 1 <= it <= 3600

// The seconds from `start` up to `end`, which isn't included. It may be empty.
pub data Period { start: Boundary, end: Boundary } where start <= end

pub fn Period.has(self, second: Int) -> Bool { @start <= second < @end }

pub fn Period.size(self) -> Int { @end - @start }

pub fn Period.is_empty(self) -> Bool { @start == @end }
