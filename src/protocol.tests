fn shift_between(start: Str, end: Str) -> Request { parse("shift ann {start} {end}") }

test "times in different zones name the same moment" {
  expect shift_between("2027-03-28T00:30:00+00:00", "2027-03-28T03:00:00+01:00")
    == shift_between("2027-03-28T00:30:00Z", "2027-03-28T02:00:00Z")
}

test "a span has to be whole minutes with a zone, and end after it starts" {
  end = each("2027-03-01T10:00:00Z", "2027-03-01T09:00:00Z", "2027-03-01T11:00:30Z", "11:00")
  expect shift_between("2027-03-01T10:00:00Z", end) fails :bad_arguments
}

test "any line is parsed or rejected" (line: List<u8>) {
  _ = parse(line) catch _ { return }
}

test "a travel time is from 0 to 240 minutes" {
  expect parse("travel a b 240") == :update(:travel("a", "b", 240))
  expect parse("travel a b {each("241", "-1", "1.5")}") fails :bad_arguments
}

test "a window is up to four hours long, and may be a single minute" {
  line = "window a 2027-03-01T10:00:00Z 2027-03-01T"
  expect parse("{line}{each("10:00", "14:00")}:00Z") is :update(:window("a", _))
  expect parse("{line}{each("09:59:00Z", "14:01:00Z", "11:00:30Z")}") fails :bad_arguments
  expect parse("window a") fails :bad_arguments
}

test "a dash stands for no skills, and can't be the name of one" {
  expect parse("worker ann -") == :update(:worker("ann", []))
  expect parse("worker ann {each("-,-", "meds,", "a:b")}") fails :bad_arguments
}
