// Hops in order of how far they are from their shares. A change can move every bucket, one at a
// time, so it would take too long to search all the hops for each.

pub data Turn { hop: Int, distance: Int }

// Of two hops that are equally far, the one with the lower position goes first.
fn is_before(one: Turn, other: Turn) -> Bool {
  one.distance > other.distance or (one.distance == other.distance and one.hop < other.hop)
}

// A hop has a turn for as long as its distance is over 0.
pub type Queue { turns: Heap<Turn>, pub readonly distances: ProofOnly<List<Int>> }
  claim is_heap(@turns.items(), is_before) and are_turns(@turns.items(), @distances)

spec fn are_turns(turns: [Turn], distances: [Int]) -> Bool {
  (every turn in turns { distances.get(turn.hop) == some(turn.distance) })
    and every hop, distance in distances {
      turns.count(turn => turn.hop == hop) == Int(distance > 0)
    }
}

pub fn Queue.of(distances: [Int]) -> Queue {
  claim never panics
  claim result.distances == distances

  var turns = Heap<Turn>()
  for hop, distance in distances {
    if distance > 0 { turns.push(Turn { hop, distance }, is_before) }
  }

  Queue { turns, distances: proof_only(distances) }
}

// Returns the turn of the hop that's furthest.
pub fn Queue.first(self) -> Turn? {
  claim if result is some(turn) {
    turn.distance > 0 and @distances.get(turn.hop) == some(turn.distance)
  }

  claim every distance in @distances { distance <= (result?.distance else 0) }

  @turns.peek()
}

// Takes `amount` off the distance of the hop that's first.
pub fn Queue.advance(edit self, amount: Int) {
  proved require @first() is not none, amount > 0
  claim never panics
  claim (old self).first() is some(turn)
    and @distances == (old @distances).with_item_at(turn.hop, turn.distance - amount)

  spec before = @turns.items()
  Turn { hop, distance } = @turns.pop(is_before) else panic("the queue has a first hop")
  proof pop_keeps_turns(before, @turns.items(), @distances, Turn { hop, distance })
  if distance > amount {
    @turns.push(Turn { hop, distance: distance - amount }, is_before)
  }

  @distances = proof_only(@distances.with_item_at(hop, distance - amount))
}

proof fn pop_keeps_turns(before: [Turn], after: [Turn], distances: [Int], first: Turn) {
  require are_turns(before, distances), is_permutation(after + [first], before)
  claim 0 <= first.hop < distances.size and are_turns(after, distances.with_item_at(first.hop, 0))
  claim every turn in after { turn.hop != first.hop }
}
