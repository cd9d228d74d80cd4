import ./access { Access }

// Way 0 has no name, and ways 1 and 11 are both called S1.
fn ways() -> List<Way> {
  List.filled_by(12, i => Way {
    osm_id: 100 + i,
    name: if i == 0 { "" } else if i == 11 { "S1" } else { "S{i}" },
    access: Access { forward: true, backward: true },
  })
}

fn leg(from: Second, until: Second, way: u32, meters: Size, weakness: Weakness? = none) -> Leg {
  segment = Segment { from: 0, to: 0, way, heading: :forward, meters: 10 }
  Leg { from, until, segments: List.filled(meters / 10, segment), weakness }
}

test "inferred meters are kept apart in the total, the streets and the path" {
  legs = [leg(0, 10, 1, 100), leg(10, 70, 1, 600, :gap), leg(70, 80, 11, 40), leg(80, 90, 11, 50)]
  distance = Distance { observed: 190, inferred: 600 }
  expect of(ways(), legs, 0, 90) == Report {
    distance,
    streets: [Street { name: "S1", distance }],
    stretches: [Stretch { weakness: :gap, from: 10, until: 70, start: 100, meters: 600 }],
    path: [
      Section { way: 101, meters: 100, is_inferred: false },
      Section { way: 101, meters: 600, is_inferred: true },
      Section { way: 111, meters: 90, is_inferred: false },
    ],
  }
}

test "the main streets are the eight longest with names, in the order they were entered" {
  legs = [900, 500, 60, 300, 70, 80, 800, 50, 90, 100, 110]
  streets = main_streets(ways(), List.filled_by(legs.size, i => leg(0, 0, u32(i), legs[i])))
  expect streets.map(street => street.name).join(" ") == "S1 S3 S4 S5 S6 S8 S9 S10"
  expect main_streets(ways(), [leg(0, 0, 1, 40)]).is_empty()
}

test "weak legs are joined only with their neighbors, and missing ends are reported" {
  legs = [
    leg(5, 10, 1, 10, :noisy),
    leg(12, 20, 1, 20, :noisy),
    leg(20, 30, 1, 30, :strays),
    leg(30, 40, 1, 40),
    leg(40, 50, 1, 50, :strays),
  ]

  stretches = of(ways(), legs, 4, 99).stretches
  expect stretches.map(s => "{s.weakness.name} {s.from}-{s.until} {s.start}+{s.meters}") == [
    "uncovered 4-5 0+0",
    "noisy 5-20 0+30",
    "strays 20-30 30+30",
    "strays 40-50 100+50",
    "uncovered 50-99 150+0",
  ]
}
