// For the tests that change the State or one of its parts directly, with no server.
import server/saved_state { Tx }

pub const now = Moment.epoch()

// A change that `member` makes at `now`.
pub fn by(member: Str) -> Tx { saved_state.fake_tx(member, now) }
