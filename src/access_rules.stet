// The access rules as NOTES.md gives them, for the claim on `of`. They call none of its helpers, so
// that they can't share a slip with it.
part of access

spec fn may_ride(tags: Tags, heading: Heading) -> Bool {
  is_for_motorcycles(tags)
    and not is_banned(tags)
    and runs(tags, heading)
    and not is_banned_one_way(tags, heading)
}

spec fn is_for_motorcycles(tags: Tags) -> Bool {
  kind = tags.get("highway") else ""
  is_road = kind is "trunk" | "trunk_link" | "primary" | "primary_link" | "secondary"
      | "secondary_link"
    or kind is "tertiary" | "tertiary_link" | "unclassified" | "residential" | "living_street"
    or kind is "service" | "track" | "road"
  needs_tag = kind is "motorway" | "motorway_link" | "busway"
    or kind is "path" | "footway" | "pedestrian" | "cycleway"
  tags.get("area") != "yes"
    and if tags.has("motorcycle") {
      is_road or needs_tag
    } else {
      is_road and tags.get("motorroad") != "yes"
    }
}

spec fn is_a_ban(value: Str) -> Bool {
  value is not "yes" | "designated" | "permissive" | "destination" | "delivery" | "customers"
}

spec fn is_banned(tags: Tags) -> Bool {
  is_a_ban(
    tags.get("motorcycle")
      else tags.get("motor_vehicle")
      else tags.get("vehicle")
      else tags.get("access")
      else "yes"
  )
}

spec fn is_banned_one_way(tags: Tags, heading: Heading) -> Bool {
  (motorcycle, motor_vehicle, vehicle, access) = match heading {
    :forward => ("motorcycle:forward", "motor_vehicle:forward", "vehicle:forward", "access:forward")
    :backward =>
      ("motorcycle:backward", "motor_vehicle:backward", "vehicle:backward", "access:backward")
  }

  is_a_ban(
    tags.get(motorcycle)
      else tags.get("motorcycle")
      else tags.get(motor_vehicle)
      else tags.get("motor_vehicle")
      else tags.get(vehicle)
      else tags.get("vehicle")
      else tags.get(access)
      else "yes"
  )
}

spec fn runs(tags: Tags, heading: Heading) -> Bool {
  is_one_way_by_default = tags.get("highway") == "motorway"
    or tags.get("junction") == "roundabout"
    or tags.get("junction") == "circular"
  oneway = known_oneway(tags, "oneway:motorcycle")
    else known_oneway(tags, "oneway:motor_vehicle")
    else known_oneway(tags, "oneway:vehicle")
    else known_oneway(tags, "oneway")
    else if is_one_way_by_default { "yes" } else { "no" }
  match heading {
    :forward => oneway is not "-1" | "reverse"
    :backward => oneway is not "yes" | "true" | "1"
  }
}

spec fn known_oneway(tags: Tags, key: Str) -> Str? {
  value = tags.get(key) else ""
  is_known = value is "yes" | "true" | "1" | "-1" | "reverse"
    or value is "no" | "false" | "0" | "reversible" | "alternating"
  if is_known { value } else { none }
}

// These check `may_ride` itself, and not the code. `of` is proved to agree with it, so a mistake
// that both made would go unseen. Each names a harm, without going by how the rules above are
// written.
pub proof fn may_ride_does_no_harm(tags: Tags) {
  // No other tag can override a ban on motorcycles.
  claim if tags.get("motorcycle") == "no" {
    not may_ride(tags, :forward) and not may_ride(tags, :backward)
  }

  // A toll road or a footpath is closed, unless the map says something about motorcycles there.
  claim if not tags.has("motorcycle") {
    if tags.get("highway") is some(kind) and kind is "motorway" | "motorway_link" | "footway" {
      not may_ride(tags, :forward) and not may_ride(tags, :backward)
    }
  }

  // A street that's one-way for any traffic that includes motorcycles can't be ridden the other
  // way, unless another such tag plainly says that it can.
  claim if has_oneway(tags, "yes") and may_ride(tags, :backward) {
    has_two_way(tags) or has_oneway(tags, "-1") or has_oneway(tags, "reverse")
  }

  claim if has_oneway(tags, "-1") and may_ride(tags, :forward) {
    has_two_way(tags)
      or has_oneway(tags, "yes")
      or has_oneway(tags, "true")
      or has_oneway(tags, "1")
  }

  // An ordinary street is open.
  claim if tags.get("highway") == "residential" and (every key, _ in tags { key == "highway" }) {
    may_ride(tags, :forward) and may_ride(tags, :backward)
  }
}

// This and `has_two_way` are only for those checks.
spec fn has_oneway(tags: Tags, value: Str) -> Bool {
  tags.get("oneway") == value
    or tags.get("oneway:vehicle") == value
    or tags.get("oneway:motor_vehicle") == value
    or tags.get("oneway:motorcycle") == value
}

spec fn has_two_way(tags: Tags) -> Bool {
  ["no", "false", "0", "reversible", "alternating"].any(value => has_oneway(tags, value))
}
