// The travel times that one search has looked up. A long search needs tens of millions, mostly the
// same ones again and again, so it numbers its places and keeps the times in a grid.
import ./names { Place }
import ./routes { Routes }

pub type PlaceNumber = Size

pub type Journeys {
  pub readonly routes: read Routes,
  pub readonly places: List<Place> = [],  // by their numbers
  numbers: Map<Place, PlaceNumber> = Map(),
  minutes: List<List<u8?>> = [],  // a row for each place, which stays empty until it's needed
}
  claim @minutes.size == @places.size
  claim every place, number in @numbers { number < @places.size and @places[number] == place }

  // No time is ever out of date.
  claim every from, row in @minutes {
    from < @places.size and row.size <= @places.size and every to, known in row {
      if known is some(minutes) { 1m * minutes == @routes.time(@places[from], @places[to]) }
    }
  }

pub fn Journeys.new(routes: Routes) -> Journeys {
  claim identical(result.routes, routes)

  Journeys { routes }
}

pub fn Journeys.number(edit self, place: Place) -> PlaceNumber {
  claim result < @places.size and @places[result] == place
  claim identical(@routes, old @routes) and (old @places).is_prefix_of(@places)

  if @numbers.get(place) is some(number) { return number }
  @numbers[place] = @places.size
  @places.push(place)
  @minutes.push([])
  @places.size - 1
}

pub fn Journeys.time(edit self, from: PlaceNumber, to: PlaceNumber) -> Duration {
  require from < @places.size and to < @places.size
  claim result == @routes.time(@places[from], @places[to])
  claim identical(@routes, old @routes) and @places == old @places

  if to < @minutes[from].size and @minutes[from][to] is some(minutes) { return 1m * minutes }
  time = @routes.time(@places[from], @places[to])
  @minutes[from].grow_to(@places.size, none)
  @minutes[from][to] = u8(time / 1m)
  time
}
