// An account's role is saved as its rank (`user.role`). An export that takes `Staff` in place of
// `User` refuses everyone but a secretary. Who sits on the board is a separate matter, which is
// kept in `State.people`, since a secretary may or may not.

pub const member_rank = 0
pub const secretary_rank = 1

pub fn is_secretary(rank: Int) -> Bool { rank >= secretary_rank }
