// Reads OpenStreetMap data in the OPL format, which has a line for each node or way:
//
//     n1 x106.82 y-6.2
//     w7 Thighway=primary,name=Jalan%20%Sabang Nn1,n2
//
// Each field begins with a letter that says what it is. Relations are skipped, and so are the
// fields about who last edited something, and when.
import ./access { Tags }

pub data Node { id: Int, latitude: F64, longitude: F64 }
pub data Way { id: Int, tags: Tags, nodes: List<Int> }
pub type Entry = node(Node) | way(Way)

pub table Problem | message: Literal {
  not_opl         | "this isn't a node, a way or a relation in the OPL format"
  stray_field     | "a field is unknown or repeated, as when a space in a tag isn't written as %20%"
  bad_position    | "a node needs a longitude (x) and a latitude (y) in degrees"
  bad_tag         | "a tag has to be key=value, with escapes such as %20%"
  repeated_tag    | "a way has two tags with the same key"
  bad_node_list   | "a way's nodes have to be listed as in Nn1,n2"
}

// Returns none for a line with nothing to use.
pub fn parse_line(line: Str) -> Entry? fails Problem {
  fields = line.words().list()
  head = try fields.first()
  if head.starts_with("#") { return none }
  if id_after(head, "n") is some(id) { return :node(parse_node(id, fields)) }
  if id_after(head, "w") is some(id) { return :way(parse_way(id, fields)) }
  if id_after(head, "r") is none { fail :not_opl }
  none
}

fn id_after(text: Str, letter: Str) -> Int? { (try text.strip_prefix(letter)).to_int() }

fn field(fields: [Str], letter: Str) -> Str? {
  (try fields.first_where(each => each.starts_with(letter))).strip_prefix(letter)
}

// If a stray field were skipped, a space in a street's name would hide the tags that follow it, and
// those may close the street.
fn check_fields(fields: [Str], own_letters: Str) fails Problem {
  for at in 1..fields.size {
    letter = fields[at][0]
    is_known = "vdctiuT".has(letter) or own_letters.has(letter)
    is_repeated = fields[1..at].any(earlier => earlier[0] == letter)
    has_stray_tag = letter != 'T' and fields[at].has('=')
    if not is_known or is_repeated or has_stray_tag { fail :stray_field }
  }
}

fn parse_node(id: Int, fields: [Str]) -> Node fails Problem {
  check_fields(fields, "xy")
  longitude = field(fields, "x")?.to_float() else fail :bad_position
  latitude = field(fields, "y")?.to_float() else fail :bad_position
  if not (longitude.abs() <= 180.0 and latitude.abs() <= 90.0) { fail :bad_position }
  Node { id, latitude, longitude }
}

// Splits a field that may be empty or missing at its commas.
fn items(fields: [Str], letter: Str) -> List<Str> {
  if field(fields, letter) is some(list) and not list.is_empty() {
    list.split(',').list()
  } else {
    []
  }
}

fn parse_way(id: Int, fields: [Str]) -> Way fails Problem {
  check_fields(fields, "N")
  var way = Way { id, tags: Map(), nodes: [] }
  for tag in items(fields, "T") {
    (escaped_key, some(value)) = tag.cut('=') else fail :bad_tag
    key = unescape(escaped_key) else fail :bad_tag
    if way.tags.has(key) { fail :repeated_tag }
    way.tags[key] = unescape(value) else fail :bad_tag
  }

  for node in items(fields, "N") { way.nodes.push(id_after(node, "n") else fail :bad_node_list) }
  way
}

// An escape is a character's number in hex, between two percent signs.
fn unescape(text: Str) -> Text? {
  parts = text.split('%').list()
  if parts.size % 2 == 0 { return none }

  var plain = ""
  for at, part in parts {
    if at % 2 == 0 {
      plain.add(part)
    } else {
      plain.push_char(try Char.of(try u32.of(try part.parse_digits(16))))
    }
  }

  plain
}
