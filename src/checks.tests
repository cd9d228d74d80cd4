// Helpers for tests, which measure a ride and look at its report.
import ./legs { Weakness }
import ./report { FareCheck, Report, Stretch }
import ./roads { Roads }
import ./trip { Order, Paid, Sample }

// Returns the report on a ride that has to be matched.
pub fn measure(
  roads: Roads,
  samples: [Sample],
  paid: Paid? = none,
  order: Order? = none,
) -> Report {
  report.measure(roads, samples, paid, order) else panic("nothing was matched")
}

pub fn fare_check_of(measured: Report) -> FareCheck {
  measured.fare_check else panic("a paid distance gets a verdict")
}

pub fn is_within(meters: Int, expected: Int, tolerance: Int) -> Bool {
  (meters - expected).abs() <= tolerance
}

// Whether the whole distance is right, to within 50 m unless a test asks for less.
pub fn is_about(measured: Report, meters: Int, tolerance: Int = 50) -> Bool {
  is_within(measured.distance.total(), meters, tolerance)
}

// Describes a weak time, as in "gap 20-60".
pub fn label(weakness: Weakness, from: Int, until: Int) -> Text { "{weakness.name} {from}-{until}" }

pub fn labels(stretches: [Stretch]) -> Text {
  stretches.map(each => label(each.weakness, each.from, each.until)).join(", ")
}
