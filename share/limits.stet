// The sizes of a game, which the server enforces and the page explains.

// A round needs a setter, and a guesser for each of the three pairs of clues.
pub const min_players = 4
pub const max_players = 12

// This counts the rounds that were called off.
pub const max_rounds = 500

// The most games that one account may start in any 24 hours.
pub const max_daily_starts = 50

// The longest word, clue or guess, in characters. It has to fit in a ring.
pub const max_letters = 20
