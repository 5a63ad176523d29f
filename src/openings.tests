import ./samples { at, visit, window }

// Returns the open starts of a visit at 10:00, in the order that they're tried.
fn starts_in(times: Str?, now: Moment) -> List<Moment> {
  opening = Opening {
    visit: visit("a", "north", "10:00-10:30"),
    window: times.map(it => window(it)),
  }

  var left = opening.starts(now), found = List<Moment>()
  while left.nearest() is some(start) {
    found.push(start)
    left.skip(Between { after: start - 1s, before: start + 1s })
  }

  found
}

fn times(clocks: Str) -> List<Moment> { clocks.words().map(clock => at(clock)) }

test "the nearest start comes first, and the earlier on a tie" {
  expect starts_in("09:58-10:03", at("09:00")) == times("10:00 09:59 10:01 09:58 10:02 10:03")
}

test "a new start has to be 15 minutes away, and the present one only to come" {
  expect starts_in("09:00-10:01", at("09:44")) == times("10:00 09:59 10:01")
  expect starts_in("09:00-10:01", at("09:44") + 1us) == times("10:00 10:01")
  expect starts_in("09:00-10:15", at("09:59")) == times("10:00 10:14 10:15")
  expect starts_in("09:00-10:15", at("10:00")) == times("10:15")
  expect starts_in("09:00-10:15", at("10:00") + 1us) == []
}

test "a visit with no window has only its present start" {
  expect starts_in(none, at(each("08:00", "09:59"))) == times("10:00")
  expect starts_in(none, at("10:00")) == []
}
