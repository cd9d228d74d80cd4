test "a node, as osmium writes it" {
  line = "n12 v3 dV c77 t2024-01-02T03:04:05Z i9 unina Tnote=x1 x106.8229 y-6.1944"
  expect parse_line(line) == :node(Node { id: 12, latitude: -6.1944, longitude: 106.8229 })
}

test "a way has its tags unescaped" {
  :way(way) = parse_line("w7 v1 Thighway=primary,name=Jl.%20%Caf%e9%%2c%%25% Nn1,n-2\r")
    else panic("it's a way")
  expect way.id == 7 and way.nodes == [1, -2]
  expect way.tags.size == 2 and way.tags.get("name") == "Jl. Café,%"
}

expect parse_line(each("w7", "w7 T N")) == :way(Way { id: 7, tags: Map(), nodes: [] })
expect parse_line(each("", "# a comment", "r3 Ttype=route Mw7@")) is none

expect parse_line(each("<osm>", "node", "n", "é")) fails :not_opl

expect parse_line(
  each("n1", "n1 x y", "n1 x-6.2 y106.8", "n1 x181 y0", "n1 xNaN y0")
) fails :bad_position

expect parse_line(
  each("w1 Tname", "w1 Tname=a%20", "w1 Tname=%%", "w1 Tname=%d800%")
) fails :bad_tag

expect parse_line(each("w1 N1,2", "w1 Nn1,", "w1 Nn1,n")) fails :bad_node_list

expect parse_line(
  each("n1 x106.8 2 y-6.2", "n1 x1 y1 x2", "w1 Thighway=road n1,n2", "w1 Nn1,n2 Nn3", "w1 uname=a")
) fails :stray_field

expect parse_line("w1 Ta=1,%61%=2") fails :repeated_tag

// Escapes every character but a letter, which is more than osmium does.
fn escaped(text: Str) -> Text {
  text.chars.map(char => if char is 'a'..='z' { "{char}" } else { "%{Int(char).hex(1)}%" }).join("")
}

test "any way reads back" (id: Int, tags: Tags, nodes: List<Int>, has_nodes_first: Bool) {
  tag_field = "T{tags.map((key, value) => "{escaped(key)}={escaped(value)}").join(",")}"
  node_field = "N{nodes.map(node => "n{node}").join(",")}"
  fields = if has_nodes_first { "{node_field} {tag_field}" } else { "{tag_field} {node_field}" }
  line = "w{id} v3 dV c77 t2024-01-02T03:04:05Z i9 uNina%20%T {fields}"
  expect parse_line(line) == :way(Way { id, tags, nodes })
}

test "no line makes the reader panic" (start: Bool, rest: Text) {
  _ = parse_line(if start { "w1 T{rest}" } else { rest }) catch _ {}
}
