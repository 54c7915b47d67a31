// A game is a group of friends who play rounds together. One of them is its host.
import ../share/guess_time { GuessTime }
import ../share/limits { max_players }

pub type Title = Text
  where not it.is_blank() and it.char_count() <= 40, "Enter a name of up to 40 characters."

pub data Game {
  title: Title,
  code: Text,
  host_id: Text,
  player_ids: List<Text>,  // in the order in which they joined
  is_over: Bool = false,
  sitting_out_ids: List<Text> = [],
  guess_time: GuessTime = :no_clock,  // for the rounds that are dealt from now on

  // While "Is the host there?" is unanswered, this is when its wait is over.
  takeover_at: Moment? = none,
} where player_ids.has(host_id) and player_ids.size <= max_players

// The players that a deal would take, in the order in which they joined.
pub fn Game.in_ids(self) -> List<Text> {
  claim every id: Text {
    result.has(id) == (@player_ids.has(id) and not @sitting_out_ids.has(id))
  }

  @player_ids.filter(id => not @sitting_out_ids.has(id))
}

// Any of these who have left the game are passed over.
pub fn Game.with_sitting_out(self, ids: [Text]) -> Game {
  claim identical(result, Game { ..self, sitting_out_ids: result.sitting_out_ids })
  claim every id: Text {
    result.sitting_out_ids.has(id)
      == (@player_ids.has(id) and (@sitting_out_ids.has(id) or ids.has(id)))
  }

  Game {
    ..self,
    sitting_out_ids: @player_ids.filter(id => @sitting_out_ids.has(id) or ids.has(id)),
  }
}

pub fn Game.with_back_in(self, player_id: Str) -> Game {
  Game { ..self, sitting_out_ids: @sitting_out_ids.filter(id => id != player_id) }
}
