// What a round is worth.

pub const for_first_guess = 3
pub const for_second_guess = 2
pub const for_setter = 5
