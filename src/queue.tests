fn order_of(distances: [Int], amount: Int) -> List<Int> {
  var queue = Queue.of(distances), hops = List<Int>()
  while queue.first() is some(turn) {
    hops.push(turn.hop)
    queue.advance(amount)
  }

  hops
}

expect order_of([0, -3], 10) == []
expect order_of([5, 25, 0, 10, 15], 10) == [1, 1, 4, 3, 0, 1, 4]
