import ./samples { visit }

// How a visit at `place` clashes with one in the north from 10:00 to 11:00.
fn clash_with(routes: Routes, place: Place, times: Str) -> ClashKind? {
  first = visit("a", "north", "10:00-11:00")
  second = visit("b", place, times)
  expect routes.clash(first, second) == routes.clash(second, first)
  routes.clash(first, second)
}

test "the travel time is just enough, in either direction" {
  var routes = Routes()
  routes.set("south", "north", 20)
  expect clash_with(routes, "south", "11:20-12:00") is none
  expect clash_with(routes, "south", "09:00-09:40") is none
  expect clash_with(routes, "south", "11:19-12:00") == :travel
  expect clash_with(routes, "south", "09:00-09:41") == :travel
  expect clash_with(routes, "south", "10:59-12:00") == :overlap
}

test "a journey that isn't known needs four hours" {
  expect clash_with(Routes(), "east", "14:59-16:00") == :no_route
  expect clash_with(Routes(), "east", "15:00-16:00") is none
}

test "visits in one place can be back to back, unless the place has a travel time" {
  var routes = Routes()
  expect clash_with(routes, "north", "11:00-12:00") is none
  routes.set("north", "north", 5)
  expect clash_with(routes, "north", "11:00-12:00") == :travel
}
