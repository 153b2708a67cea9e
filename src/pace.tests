test "a batch shrinks to the least, and grows back only while there's room to spare" {
  var pace = Pace(3, 20), sizes = List<Size>()
  while pace.slow_down() { sizes.push(pace.windows) }
  for leads in [26, 25, 100, 0, 0, 0] {
    pace.speed_up(leads, 100)
    sizes.push(pace.windows)
  }

  expect sizes == [10, 5, 3, 3, 6, 6, 12, 20, 20]
}
