// A game is a group of friends who play rounds together. One of them is its host.
import ../share/limits { max_players }

pub type Title = Text
  where not it.is_blank() and it.char_count() <= 40, "Enter a name of up to 40 characters."

pub data Game {
  title: Title,
  code: Text,
  host_id: Text,
  player_ids: List<Text>,  // in the order in which they joined
  is_over: Bool = false,
} where player_ids.has(host_id) and player_ids.size <= max_players
