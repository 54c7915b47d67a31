// Each of a puzzle's three clues is drawn in a ring. A pair of clues is known by the ring that it
// leaves out.
pub type Ring = red | gold | blue

// The pair that leaves this ring out.
pub fn Ring.others(self) -> List<Ring> { Ring.all.filter(other => other != self) }

// The clues that someone can see.
pub data Clues { red: Text?, gold: Text?, blue: Text? }

pub fn Clues.get(self, ring: Ring) -> Text? {
  match ring {
    :red => @red
    :gold => @gold
    :blue => @blue
  }
}

pub fn Clues.without(self, ring: Ring) -> Clues {
  match ring {
    :red => Clues { ..self, red: none }
    :gold => Clues { ..self, gold: none }
    :blue => Clues { ..self, blue: none }
  }
}
