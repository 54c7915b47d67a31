// Words for a setter who can't think of one. Each has several sides to it, which makes for clues
// that can be read in more than one way.
import server/backend { User }
import ./access
import ./state { State }
import ./used_words

const ideas = """
  anchor apple arrow badge balloon bank bark bat battery beach bell belt board boot bridge brush
  button cable camel candle canvas castle chain chess circus clock cloud coach comet compass crane
  crown desert diamond dragon drum eagle engine feather fence flag forest fountain ghost glove
  hammer harbor honey horn island jacket jungle kite ladder lemon library lighthouse magnet map
  mask match mirror moon mouse needle nest ocean orange organ palm parachute pepper pilot pirate
  pocket pyramid queen rainbow robot rocket saddle satellite scale seal shadow shark shell snow
  spider spring stamp star submarine sugar tower train trunk umbrella vampire volcano wave whale
  window wizard wolf
  """

export query unused(user: User, db: State, game_id: Text) -> List<Text> {
  claim if succeeds {
    every word in result { used_words.is_unused(db, game_id, user.id, word) }
  }

  used_words.unused(db, access.seat(db, user, game_id), ideas.words().list().map(it => Text(it)))
}
