import ../tests/builders { windows }

test "windows that touch, overlap or repeat become one stretch" {
  expect stretches(windows([(0, 60), (60, 120)])) == windows([(0, 120)])
  expect stretches(windows([(30, 90), (0, 60), (0, 60)])) == windows([(0, 90)])
  expect stretches(windows([(0, 100), (10, 20), (50, 60)])) == windows([(0, 100)])
}

test "a busy minute keeps two stretches apart, and they come back in order" {
  expect stretches(windows([(61, 120), (-30, 60)])) == windows([(-30, 60), (61, 120)])
}

expect stretches([]).is_empty()

type Small = Int where 0 <= it <= 12

test "each free minute is in exactly one stretch, and no other is in any" (
  spans: [(Small, Small)],
) {
  free = spans.map(((start, length)) => Window { start: start * 3, end: start * 3 + length })
  joined = stretches(free)
  for minute in -1..50 {
    is_free = free.any(window => window.start <= minute < window.end)
    expect joined.count(stretch => stretch.start <= minute < stretch.end) == Int(is_free)
  }
}

fn left_after(free: [(Int, Int)], start: i128, end: i128) -> List<Window> {
  var gaps = windows(free)
  take_out(edit gaps, start, end)
  gaps.filter(gap => gap.start < gap.end)
}

test "taking minutes out leaves the time on both sides, however many gaps they cross" {
  free = [(0, 60), (70, 80), (90, 200)]
  expect left_after(free, 10, 20) == windows([(0, 10), (20, 60), (70, 80), (90, 200)])
  expect left_after(free, 50, 100) == windows([(0, 50), (100, 200)])
  expect left_after(free, 60, 70) == windows(free)
  expect left_after(free, -(1 << 70), 1 << 70).is_empty()
}

test "the minutes that are left are the free ones that weren't taken out" (
  spans: [(Small, Small)],
  cuts: [(Small, Small)],
) {
  free = spans.map(((start, length)) => Window { start: start * 3, end: start * 3 + length })
  var gaps = stretches(free)
  for (start, length) in cuts { take_out(edit gaps, start * 4, start * 4 + length + 1) }
  for minute in -1..50 {
    is_left = free.any(window => window.start <= minute < window.end)
      and not cuts.any(((start, length)) => start * 4 <= minute <= start * 4 + length)
    expect gaps.count(gap => gap.start <= minute < gap.end) == Int(is_left)
  }
}
