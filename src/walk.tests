test "a cycle and its descendants are left out, and the rest are depth first by date" {
  dates = [1, 9, 5, 9, 1, 1].map(day => Date { year: 2026, month: 1, day })
  expect depth_first([none, 0, 0, 2, 4, 4], dates)
    == Walk { order: [0, 2, 3, 1], positions: [0, 3, 1, 2, none, none] }
}
