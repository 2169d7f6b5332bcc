test "moves are grouped by the hops that they went between" {
  empty = HopTable.new(6)
  one = empty.after(:add("a", 1))
  expect between(empty, one) == [Move { from: none, to: "a", buckets: [0, 1, 2, 3, 4, 5] }]

  two = one.after(:add("b", 1))
  three = two.after(:add("c", 4))
  expect between(two, three)
    == [Move { from: "b", to: "c", buckets: [0, 1] }, Move { from: "a", to: "c", buckets: [3, 4] }]

  expect between(three, three.after(:remove("c")))
    == [Move { from: "c", to: "a", buckets: [0, 1] }, Move { from: "c", to: "b", buckets: [3, 4] }]

  expect between(three, three).is_empty()
}
