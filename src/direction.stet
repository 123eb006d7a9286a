pub type Direction = up | down

pub fn Direction.opposite(self) -> Direction {
  match self {
    :up => :down
    :down => :up
  }
}

// Returns true if going this way from one floor gets closer to the other.
pub fn Direction.leads(self, from: Int, to: Int) -> Bool {
  match self {
    :up => to > from
    :down => to < from
  }
}
