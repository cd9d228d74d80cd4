fn in_ten_seconds(meters: Int) -> Move { Move { meters: F64(meters), seconds: 10 } }

expect not is_too_far(75.0) and is_too_far(75.1)

test "no move at 50 km/h or less is too fast, however slow the ride" {
  (suspect, slow) = (each(Suspect.all), [in_ten_seconds(1)])
  expect not suspect.is_too_fast(in_ten_seconds(138), slow)
  expect suspect.is_too_fast(in_ten_seconds(139), slow)
}

test "a move is compared with the fastest of those around it" {
  (suspect, most) = each((Suspect.end, 400), (Suspect.jump, 300), (Suspect.frozen, 300))
  usual = [in_ten_seconds(200), in_ten_seconds(50)]
  expect not suspect.is_too_fast(in_ten_seconds(most), usual)
  expect suspect.is_too_fast(in_ten_seconds(most + 1), usual)
}
