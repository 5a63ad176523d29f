type Hour = Int where 0 <= it < 12
type Length = Int where 1 <= it <= 4

fn hours(first: Int, count: Int) -> Span {
  Span { start: Moment.epoch() + 1h * first, end: Moment.epoch() + 1h * (first + count) }
}

test "Hours agrees with a flag for each hour" (edits: List<(Bool, Hour, Length)>) {
  var set = Hours {}, flags = [false; 16]
  for (is_added, first, count) in edits {
    if is_added { set.add(hours(first, count)) } else { set.remove(hours(first, count)) }
    for hour in first..first + count { flags[hour] = is_added }
  }

  for first in 0..16 {
    for end in first + 1..=16 {
      expect set.contains(hours(first, end - first)) == flags[first..end].all(flag => flag)
      expect set.overlaps(hours(first, end - first)) == flags[first..end].any(flag => flag)
    }
  }
}
