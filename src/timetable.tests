test "three birds take their turns in order" {
  expect Timetable.regular(3).stops == [
    [0, 2, 1],
    [0, 1, 2],
    [0, 1, 2],
    [1, 0, 2],
    [2, 0, 1],
    [2, 0, 1],
    [2, 1, 0],
    [1, 2, 0],
    [1, 2, 0],
  ]
}
