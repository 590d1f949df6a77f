// Turns a slot's free windows into its unbroken stretches of free time, and takes minutes out of
// them.

import ../ovenslots { Window }
import ../rules { covers }

// The windows are in order of time, and no two of them touch.
pub spec fn are_apart(windows: [Window]) -> Bool {
  every i in 0..windows.size {
    every j in 0..i { windows[j].end < windows[i].start }
  }
}

// Joins the windows that touch or overlap, so that a lot can stay across them, and so that no
// minute can be booked twice. The result is in order of time.
pub fn stretches(windows: [Window]) -> List<Window> {
  claim are_apart(result)
  claim every minute: Int { covers(result, minute) == covers(windows, minute) }

  sorted = windows.sorted_by(each => each.start)
  var joined = List<Window>()
  for at, window in sorted {
    invariant every stretch in joined {
      every later in sorted[at..] { stretch.start <= later.start }
    }

    invariant every minute: Int { covers(joined, minute) == covers(sorted[..at], minute) }

    if joined.last() is some(last) and window.start <= last.end {
      joined[joined.size - 1] = Window { start: last.start, end: max(last.end, window.end) }
    } else {
      joined.push(window)
    }
  }

  joined
}

// Takes out the minutes from `start` up to `end`, which may reach past what an Int holds.
pub fn take_out(edit gaps: List<Window>, start: i128, end: i128) {
  proved require are_apart(gaps), start < end
  claim are_apart(gaps)
  claim every minute: Int {
    covers(gaps, minute) == (covers(old gaps, minute) and not start <= minute < end)
  }

  first = gaps.partition_point(gap => gap.end <= start)
  last = gaps.partition_point(gap => gap.start < end) - 1
  if last < first { return }

  // The last gap stays even if it's empty, so that taking a gap's first minutes moves no other.
  (opens, closes) = (gaps[first].start, gaps[last].end)
  gaps[last] = Window { start: Int(min(end, i128(closes))), end: closes }
  gaps.remove_range(first, last)
  if opens < start { gaps.insert(first, Window { start: opens, end: Int(start) }) }

  // The gaps after the last one have only moved along the list.
  spec before = old gaps
  prove every at in last + 1..before.size { gaps[at + gaps.size - before.size] == before[at] }
  prove gaps[last + gaps.size - before.size]
    == Window { start: Int(min(end, i128(closes))), end: closes }
}
