// The most quotes that a showcase holds.
pub const max_picks = 12
