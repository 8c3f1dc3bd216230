test "a change holds from its own day, in whatever order it's listed" {
  rates = Timeline.of(Map.of_pairs([(Day(20), 'b'), (Day(10), 'a')]))
  expect rates.on(Day(9)) is none
  expect rates.on(Day(each(10, 19))) == 'a'
  expect rates.on(Day(each(20, 99_999))) == 'b'
}

test "nothing is in force without a change" {
  expect Timeline.of(Map<Day, Int>()).on(Day(0)) is none
}
