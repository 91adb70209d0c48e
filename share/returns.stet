// After this many returned summaries of one point, the moderator decides in the speaker's place.
pub const max_returns = 3
