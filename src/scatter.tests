// What a choice of positions scores, worked out directly.
fn total(scores: [F64], chosen: [Bool], edge_cost: F64) -> F64 {
  var sum = 0.0
  for at, is_chosen in chosen {
    if at > 0 and is_chosen != chosen[at - 1] { sum -= change_cost }
    if not is_chosen { continue }
    sum += scores[at]
    if at == 0 { sum -= edge_cost }
    if at == chosen.size - 1 { sum -= edge_cost }
  }

  sum
}

type Scores = List<i8> where it.size <= 8

test "no other stretches score more than the best ones" (quarters: Scores, has_edge_cost: Bool) {
  scores = quarters.map(each => F64(each % 32) / 4.0)
  edge_cost = if has_edge_cost { change_cost / 2.0 } else { 0.0 }
  var chosen = List.filled(scores.size, false)
  for (start, end) in best_stretches(scores, edge_cost) {
    for at in start..end { chosen[at] = true }
  }

  for bits in 0..1 << scores.size {
    other = List.filled_by(scores.size, at => (bits >> at) % 2 == 1)
    expect total(scores, other, edge_cost) <= total(scores, chosen, edge_cost)
  }
}
