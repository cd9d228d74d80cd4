// Decides from a way's OpenStreetMap tags whether a motorcycle may use it, and in which direction.
part access_rules

pub type Tags = Map<Text, Text>

// Forward is the order in which the map lists the way's nodes.
pub type Heading = forward | backward

pub data Access { forward: Bool, backward: Bool }

pub fn Access.allows(self, heading: Heading) -> Bool {
  claim result == (heading == :forward and @forward or heading == :backward and @backward)

  match heading {
    :forward => @forward
    :backward => @backward
  }
}

pub fn Access.is_closed(self) -> Bool { not @forward and not @backward }

pub fn of(tags: Tags) -> Access {
  claim result.forward == may_ride(tags, :forward) and result.backward == may_ride(tags, :backward)

  if not admits_motorcycles(tags) { return Access { forward: false, backward: false } }
  flow = traffic_flow(tags)
  Access {
    forward: flow.forward and not forbids_one_way(tags, forward_keys),
    backward: flow.backward and not forbids_one_way(tags, backward_keys),
  }
}

type Kind = road | needs_permission | impassable

table kind_of(highway: Str) -> Kind {
  "trunk" or "primary" or "secondary" or "tertiary" => :road
  "trunk_link" or "primary_link" or "secondary_link" or "tertiary_link" => :road
  "unclassified" or "residential" or "living_street" => :road
  "service" or "track" or "road"            => :road
  "motorway" or "motorway_link" or "busway" => :needs_permission
  "path" or "footway" or "pedestrian" or "cycleway" => :needs_permission
  else                                      => :impassable
}

fn admits_motorcycles(tags: Tags) -> Bool {
  kind = kind_of(tags.get("highway") else return false)
  if kind is :impassable or tags.get("area") == "yes" { return false }
  if tags.get("motorcycle") is some(value) { return grants_access(value) }
  if kind is :needs_permission or tags.get("motorroad") == "yes" { return false }

  // The most specific tag decides.
  if tags.has("motor_vehicle") { return not forbids(tags, "motor_vehicle") }
  if tags.has("vehicle") { return not forbids(tags, "vehicle") }
  not forbids(tags, "access")
}

// A taxi has a reason to enter a street that's only for those with business there.
fn grants_access(value: Str) -> Bool {
  value is "yes" | "designated" | "permissive" | "destination" | "delivery" | "customers"
}

fn forbids(tags: Tags, key: Str) -> Bool {
  tags.get(key) is some(value) and not grants_access(value)
}

// From the most specific to the least.
const general_keys = ["motorcycle", "motor_vehicle", "vehicle", "access"]

const forward_keys = [
  "motorcycle:forward", "motor_vehicle:forward", "vehicle:forward", "access:forward",
]

const backward_keys = [
  "motorcycle:backward", "motor_vehicle:backward", "vehicle:backward", "access:backward",
]

// A ban in one direction counts, unless a more specific tag has already decided.
fn forbids_one_way(tags: Tags, keys: [Str; 4]) -> Bool {
  for at in 0..4 {
    if tags.has(keys[at]) { return forbids(tags, keys[at]) }
    if tags.has(general_keys[at]) { return false }
  }

  false
}

const oneway_keys = ["oneway:motorcycle", "oneway:motor_vehicle", "oneway:vehicle", "oneway"]

// The most specific tag decides, but one whose value is unknown can't lift a one-way rule.
fn traffic_flow(tags: Tags) -> Access {
  for key in oneway_keys {
    if tags.get(key) is some(value) and oneway_flow(value) is some(flow) { return flow }
  }

  is_circle = tags.get("junction") is some(junction) and junction is "roundabout" | "circular"
  Access { forward: true, backward: not is_circle and tags.get("highway") != "motorway" }
}

table oneway_flow(value: Str) -> Access? {
  "yes" or "true" or "1"        => Access { forward: true, backward: false }
  "-1" or "reverse"             => Access { forward: false, backward: true }
  "no" or "false" or "0"        => Access { forward: true, backward: true }
  "reversible" or "alternating" => Access { forward: true, backward: true }
  else                          => none
}
