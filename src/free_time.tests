import ../tests/builders { windows }

test "windows that touch, overlap or repeat become one stretch" {
  expect stretches(windows([(0, 60), (60, 120)])) == windows([(0, 120)])
  expect stretches(windows([(30, 90), (0, 60), (0, 60)])) == windows([(0, 90)])
  expect stretches(windows([(0, 100), (10, 20), (50, 60)])) == windows([(0, 100)])
}

test "a busy minute keeps two stretches apart, and they come back in order" {
  expect stretches(windows([(61, 120), (-30, 60)])) == windows([(-30, 60), (61, 120)])
}

expect stretches([]).is_empty()

type Small = Int where 0 <= it <= 12

test "each free minute is in exactly one stretch, and no other is in any" (
  spans: [(Small, Small)],
) {
  free = spans.map(((start, length)) => Window { start: start * 3, end: start * 3 + length })
  joined = stretches(free)
  for minute in -1..50 {
    is_free = free.any(window => window.start <= minute < window.end)
    expect joined.count(stretch => stretch.start <= minute < stretch.end) == Int(is_free)
  }
}
