import ./calendar { days_after }
import ./samples { date }

// Each room has a digit for each day from Monday 2027-03-01, or a dash or a space if it's closed.
fn lines_for(rooms: [Str]) -> List<Text> {
  var shortages = List<Shortage>()
  for at, mark in rooms[0].bytes {
    if not mark.is_digit() { continue }
    adults = rooms.map(room => Headcount(room[at] - '0'))
    shortages.push(Shortage { date: days_after(date("2027-03-01"), at), adults })
  }

  assignments_for(shortages).map(made => {
    digits = made.adults.map(adults => "{adults}").join("")
    "{made.room}: {digits} from {made.first_day.day} to {made.last_day.day}"
  })
}

test "a line runs from the first day that needs someone to the last" {
  expect lines_for(["00000  00000"]).is_empty()
  expect lines_for(["00200  10200  10000  00000"]) == ["0: 10200 from 3 to 15"]
}

test "a line ends when a weekday's number changes, even from or to zero" {
  expect lines_for(["10100  20100"]) == ["0: 10100 from 1 to 3", "0: 20100 from 8 to 10"]
  expect lines_for(["10100  11100"]) == ["0: 10100 from 1 to 8", "0: 01100 from 9 to 10"]
  expect lines_for(["10000  00000  10000"]) == ["0: 10000 from 1 to 1", "0: 10000 from 15 to 15"]
}

test "a closed day breaks no line, and says nothing about its weekday" {
  expect lines_for(["10100  -0100  -----  10100"]) == ["0: 10100 from 1 to 24"]
  expect lines_for(["1-000  12000  12000"]) == ["0: 12000 from 1 to 16"]
}

test "lines are sorted by their first day, and then by room" {
  expect lines_for(["00100  00000", "10000  20000", "10000  10000"]) == [
    "1: 10000 from 1 to 1",
    "2: 10000 from 1 to 8",
    "0: 00100 from 3 to 3",
    "1: 20000 from 8 to 8",
  ]
}
