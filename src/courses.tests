import ./fixes
import ./town { Town, ride, sample }
import ./trip { Sample }

// Returns a letter for each fix: "." if it's free, "a" if it's along a direction, and "L" if lost.
fn letters(map: Town, samples: [Sample]) -> Text {
  of(map.roads(), fixes.of(samples))
    .map(course => match course {
      :free => "."
      :along(_) => "a"
      :lost => "L"
    })
    .join("")
}

// A street of 1 km, whose middle is one-way westward.
fn street() -> Town {
  var map = Town.new()
  map.street("West", [(0, 0), (200, 0)])
  map.street("Against", [(800, 0), (500, 0), (200, 0)], "highway=primary,oneway=yes")
  map.street("East", [(800, 0), (1000, 0)])
  map
}

const wrong_way = ".....LLLLLLLLLLL....."

expect letters(street(), ride([(0, 0), (1000, 0)])) == wrong_way
expect letters(street(), ride([(1000, 0), (0, 0)])) == ".".repeat(21)

test "a rider stays lost while passing a side street that leads almost the same way" {
  var map = street()
  map.street("Slip", [(500, 0), (600, -100)])
  expect letters(map, ride([(0, 0), (1000, 0)])) == wrong_way
}

test "a rider stays lost through a stray sample" {
  var samples = ride([(0, 0), (1000, 0)])
  samples[10] = sample(50, 350.0, 0.0)
  expect letters(street(), samples) == wrong_way
}

test "two samples on side streets may be jogs, but three are a closed road that crosses them" {
  var map = Town.new()
  map.street("West", [(0, 0), (200, 0)])
  for east in 300..=500 by 100 { map.street("Side", [(east, -100), (east, 100)]) }
  map.street("East", [(600, 0), (1000, 0)])
  samples = ride([(0, 0), (1000, 0)], 10)
  expect letters(map, samples) == "...LLL....."
  expect letters(map, samples[..4] + samples[5..]) == ".........."
}

test "an open stretch between two forbidden ones is kept" {
  var map = street()
  map.street("Open", [(400, 5), (600, 5)])
  expect letters(map, ride([(0, 0), (1000, 0)])) == ".....LLL.....LLL....."
}

test "beside another carriageway, only that one may be matched" {
  var map = street()
  map.street("Beside", [(200, 0), (200, 22), (800, 22), (800, 0)], "highway=primary,oneway=yes")
  expect letters(map, ride([(0, 0), (1000, 0)])) == ".....aaaaaaaaaaa....."
}
