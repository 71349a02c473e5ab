fn sample(ms: Int, has_ordinary_waiter: Bool = true, interval_ms: IntervalMs = 1000) -> Sample {
  Sample { taken_at: Moment.from_ms(ms), interval_ms, has_ordinary_waiter }
}

test "the first snapshot stands for one interval" {
  expect place(none, sample(0)) == Place { covered_ms: 1000, role: :opens }
  expect place(none, sample(0, false)) == Place { covered_ms: 1000, role: :quiet }
}

test "a snapshot that's early or a little late stands for the time since the last" {
  gap = each(1, 1000, 1500)
  expect place(sample(0), sample(gap)) == Place { covered_ms: gap, role: :continues }
  expect place(sample(0, false), sample(gap)) == Place { covered_ms: gap, role: :opens }
}

test "a missed snapshot ends an incident, and its time isn't counted" {
  expect place(sample(0), sample(each(1501, 1 << 47))) == Place { covered_ms: 1000, role: :opens }
}

test "when a collector changes its interval, it's the later snapshot's that counts" {
  expect place(sample(0), sample(5000, interval_ms: 5000)).role == :continues
  expect place(sample(0, interval_ms: 5000), sample(5000)).role == :opens
}
