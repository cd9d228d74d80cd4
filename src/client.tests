import ./report { Section, Street, Stretch }

const header = "second,latitude,longitude,accuracy\n"

test "samples are read from CSV" {
  expect read_samples("{header}0,-6.200004,106.82,7.2\n5,-6.2,106.820006,\n5,0,0,900\n") == [
    Sample { second: 0, latitude: -620_000, longitude: 10_682_000, accuracy: 8 },
    Sample { second: 5, latitude: -620_000, longitude: 10_682_001, accuracy: 0 },
    Sample { second: 5, latitude: 0, longitude: 0, accuracy: 255 },
  ]
}

test "a sample that's out of order or out of range is refused" {
  row = each("4,-6.2,106.8,5", "9,106.8,-6.2,5", "9,-6.2,1e300,5", "9,-6.2,106.8,-3")
  expect read_samples("{header}5,-6.2,106.8,5\n{row}\n") fails Error.bad_sample(2)
}

expect read_samples("{header}5,-6.2,106.8,5\n") fails Error.too_few_samples

test "a report is described with its inferred meters and its missing end" {
  distance = Distance { observed: 0, inferred: 100 }
  report = Report {
    distance,
    streets: [Street { name: "Sa\nbang", distance }],
    stretches: [Stretch { weakness: :uncovered, from: 70, until: 90, start: 100, meters: 0 }],
    path: [Section { way: 9, meters: 100, is_inferred: true }],
  }

  expect describe(report) == """
    Distance: 100 m (0 m observed, 100 m inferred)
    Part of the trip isn't covered, so the ride may have been longer.
    Main streets:
      Sa?bang: 100 m (0 m observed, 100 m inferred)
    Weak evidence:
      seconds 70 to 90, 0 m starting at 100 m: {report.stretches[0].weakness.message}
    Path:
      way 9: 100 m, inferred
    """
}
