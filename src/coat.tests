import ./helpers { visits_from }

// The safe gap of a dog that's always left at the same length.
fn safe_after(arrivals: [(Int, Arrival)]) -> Int? {
  steps = arrivals.map(((days, arrival)) => (days, arrival, Length.teddy))
  longest_safe(gaps(visits_from(:teddy, steps)), :teddy)
}

test "nothing is safe until the dog has come back tangle-free" {
  expect longest_safe(gaps([]), :teddy) is none
  expect safe_after([]) is none
  expect safe_after([(28, :tangled), (35, :matted)]) is none
}

test "the longest tangle-free gap is safe, whenever it came" {
  expect safe_after([(28, :tangle_free), (44, :tangle_free), (35, :tangle_free)]) == 44
}

test "a mat rules out gaps of its own size and longer, before it or after" {
  expect safe_after([(28, :tangle_free), (42, :tangle_free), (43, :matted)]) == 42
  expect safe_after([(28, :tangle_free), (42, :tangle_free), (42, :matted)]) == 28
  expect safe_after([(70, :matted), (35, :matted), (42, :tangle_free), (28, :tangle_free)]) == 28
  expect safe_after([(42, :tangle_free), (21, :matted)]) is none
}

test "a tangled arrival neither proves a gap nor rules one out" {
  expect safe_after([(42, :tangle_free), (35, :tangled), (49, :tangled)]) == 42
}

test "a mat counts against the length that grew it, and not the shave that followed" {
  history = gaps(visits_from(:fluffy, [(42, :matted, :shaved), (84, :tangle_free, :teddy)]))
  expect Length.all.map(length => longest_safe(history, length))
    == [some(84), none, none, none, none]
  expect shortest(history, :fluffy, :matted) == 42
}

test "a gap with a cut elsewhere proves nothing safe, but its mat still counts" {
  var visits = visits_from(:teddy, [
    (42, :tangle_free, :teddy), (100, :tangle_free, :teddy), (40, :matted, :teddy),
  ])
  visits[2].was_cut_elsewhere = true
  visits[3].was_cut_elsewhere = true
  expect longest_safe(gaps(visits[..3]), :teddy) == 42
  expect longest_safe(gaps(visits), :teddy) is none
}

test "a long gap proves nothing safe, and takes nothing from the shorter ones" {
  too_long = each(183, 365, 7_000)
  expect safe_after([(too_long, :tangle_free)]) is none
  expect safe_after([(too_long, :tangle_free), (182, :tangle_free), (too_long, :matted)]) == 182
}
