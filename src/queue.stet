// Hops in order of how far they are from their shares. A change can move every bucket, one at a
// time, so it would take too long to search all the hops for each.

pub data Turn { hop: Int, distance: Int }

// Of two hops that are equally far, the one with the lower position goes first.
fn is_before(one: Turn, other: Turn) -> Bool {
  one.distance > other.distance or (one.distance == other.distance and one.hop < other.hop)
}

// A hop has a turn for as long as its distance is over 0.
pub type Queue { turns: Heap<Turn> }

pub fn Queue.of(distances: [Int]) -> Queue {
  var turns = Heap<Turn>()
  for hop, distance in distances {
    if distance > 0 { turns.push(Turn { hop, distance }, is_before) }
  }

  Queue { turns }
}

// Returns the turn of the hop that's furthest.
pub fn Queue.first(self) -> Turn? { @turns.peek() }

// Takes `amount` off the distance of the hop that's first.
pub fn Queue.advance(edit self, amount: Int) {
  Turn { hop, distance } = @turns.pop(is_before) else panic("the queue has a first hop")
  if distance > amount {
    @turns.push(Turn { hop, distance: distance - amount }, is_before)
  }
}
