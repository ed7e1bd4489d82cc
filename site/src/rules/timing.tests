test "a time is rounded down to a tenth of a second, and stops at the limit" {
  (elapsed, taken, left) = each(
    (0s, "0.0 s", "10.0 s"),
    (4990ms, "4.9 s", "5.1 s"),
    (9999ms, "9.9 s", "0.1 s"),
    (1m, "10.0 s", "0.0 s"),
  )
  timing = Timing { pace: :saturday, elapsed }
  expect in_seconds(timing.tenths()) == taken and in_seconds(timing.tenths_left()) == left
}
