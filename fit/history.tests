type Small = Int where -4 <= it <= 4

test "a time is old once enough requests arrived later, in any order" (arrivals: List<Small>) {
  length = each(1, 2, 5, Int.max_value())
  var history = History.new(length)
  for arrival in arrivals { history.add(arrival) }
  for time in -5..=5 {
    is_old = history.horizon() is some(horizon) and time < horizon
    expect is_old == (arrivals.count(arrival => arrival > time) >= length)
  }

  expect history.arrivals.size <= length
}
