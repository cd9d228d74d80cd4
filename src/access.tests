// Returns the directions that are open on a way with tags such as "highway=primary oneway=yes".
fn directions(text: Str) -> Str {
  var tags = Map<Text, Text>()
  for word in text.words() {
    (key, value) = word.cut('=')
    tags[key] = value else panic("a tag has a value")
  }

  access = of(tags)
  match (access.allows(:forward), access.allows(:backward)) {
    (true, true) => "both"
    (true, false) => "forward"
    (false, true) => "backward"
    (false, false) => "closed"
  }
}

test "streets and alleys are open" {
  tags = each(
    "highway=trunk",
    "highway=primary_link",
    "highway=living_street",
    "highway=service service=alley",
    "highway=path motorcycle=yes",
    "highway=residential access=destination",
    "highway=residential access=private motorcycle=yes",
    "highway=residential access=no motor_vehicle=yes",
    "highway=residential motorcar=no",
  )
  expect directions(tags) == "both"
}

test "toll roads, busways, footpaths and banned flyovers are closed" {
  tags = each(
    "highway=motorway",
    "highway=motorway_link motor_vehicle=designated",
    "highway=trunk motorroad=yes",
    "highway=primary motorcycle=no access=yes",
    "highway=busway",
    "highway=service access=no bus=designated",
    "highway=footway access=yes",
    "highway=steps motorcycle=yes",
    "highway=construction",
    "highway=service access=private",
    "highway=residential vehicle=no access=yes",
    "highway=service area=yes",
    "waterway=canal motorcycle=yes",
    "",
  )
  expect directions(tags) == "closed"
}

expect directions("highway=primary oneway=yes") == "forward"
expect directions("highway=primary oneway=-1") == "backward"
expect directions("highway=primary oneway=reversible") == "both"
expect directions("highway=primary junction=roundabout") == "forward"
expect directions("highway=motorway motorcycle=designated") == "forward"
expect directions("highway=residential oneway=yes oneway:motorcycle=no") == "both"
expect directions("highway=residential oneway:motor_vehicle=yes") == "forward"
expect directions("highway=residential oneway=no oneway:vehicle=-1") == "backward"
expect directions("highway=residential oneway=yes oneway:motorcycle=unknown") == "forward"
expect directions("highway=residential oneway:motor_vehicle=yes oneway:motorcycle=no") == "both"
expect directions("highway=residential oneway:motorcar=yes") == "both"
expect directions("highway=residential motorcycle:forward=no") == "backward"
expect directions("highway=residential oneway=yes motorcycle:forward=no") == "closed"
expect directions("highway=primary motor_vehicle:backward=no") == "forward"
expect directions("highway=primary vehicle:forward=private") == "backward"
expect directions("highway=primary access:backward=no") == "forward"
expect directions("highway=primary motor_vehicle:backward=no motorcycle=yes") == "both"
expect directions("highway=primary motor_vehicle:backward=no motorcycle:backward=yes") == "both"
expect directions("highway=primary motor_vehicle:backward=no oneway:motorcycle=no") == "forward"
expect directions("highway=primary motorcycle=no motorcycle:forward=yes") == "closed"
