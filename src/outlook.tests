import ./helpers { visits_from }

fn status_after(visits: [Visit], days: Int) -> CoatStatus {
  today = visits[visits.size - 1].date.plus_days(days) else never
  on_day(visits, today, 7)?.status else never
}

test "a dog nears its limit a week before it, and is past it the day after" {
  visits = visits_from(:teddy, [(42, :tangle_free, :teddy)])
  expect status_after(visits, each(-1, 0, 34)) is :within_limit
  expect status_after(visits, each(35, 42)) is :nearing_limit
  expect status_after(visits, each(43, 100_000)) is :past_limit
}

test "the limit goes by the length that the dog has now" {
  visits = visits_from(:teddy, [(42, :tangle_free, :teddy), (50, :matted, :shaved)])
  expect status_after(visits, each(0, 42, 400)) is :no_estimate
}

test "a dog with no safe gap is flagged a week before it has matted" {
  visits = visits_from(:teddy, [(56, :matted, :teddy), (42, :matted, :teddy)])
  expect status_after(visits, 34) is :no_estimate
  expect status_after(visits, each(35, 42, 100)) is :may_mat
}
