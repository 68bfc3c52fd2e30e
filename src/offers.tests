import ./helpers { visits_from }

fn estimate_for(days: Int, own_price: Price?) -> Estimate? {
  visits = visits_from(:teddy, [(days, :tangle_free, :short)])
  offer(visits, :teddy, own_price, Extras { short: 5, teddy: 12.50 }).estimate
}

test "the yearly cost is the dog's price and the length's extra, for enough visits to cover 52 weeks" {
  expect estimate_for(28, 60) == Estimate { days: 28, visits_a_year: 13, yearly_cost: 942.50 }
  expect estimate_for(42, 60) == Estimate { days: 42, visits_a_year: 9, yearly_cost: 652.50 }
  expect estimate_for(182, 60) == Estimate { days: 182, visits_a_year: 2, yearly_cost: 145 }
  expect estimate_for(400, 60) is none
  expect estimate_for(1, 9_999)?.yearly_cost == 3_644_186
  expect estimate_for(42, none) == Estimate { days: 42, visits_a_year: 9, yearly_cost: none }
}

test "each length has its own extra" {
  extras = Extras { shaved: 1, short: 2, puppy: 3, teddy: 4, fluffy: 5 }
  prices = Length.all.filter_map(length => offer([], length, 50, extras).price)
  expect prices == [51, 52, 53, 54, 55]
}

test "a length is untried until the dog comes back from it, even if a longer one is safe" {
  visits = visits_from(:fluffy, [(42, :tangle_free, :teddy), (42, :tangled, :short)])
  found = Length.all.map(length => offer(visits, length, 60, Extras {}))
  expect found.map(it => it.gaps.size) == [0, 0, 0, 1, 1]
  expect found.map(it => it.estimate?.days) == [none, none, none, none, some(42)]
}

test "a length whose only gap was tangle-free with a cut elsewhere is still untried" {
  var visits = visits_from(:teddy, [(100, :tangle_free, :short)])
  visits[1].was_cut_elsewhere = true
  expect offer(visits, :teddy, 60, Extras {}).gaps.is_empty()
}
