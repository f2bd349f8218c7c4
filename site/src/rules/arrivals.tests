test "at every rate that the slider has, guests come for two minutes at about that rate" {
  for per_second in 1..=70 {
    guests = guest_list(per_second)
    expected = F64(per_second * 120)
    expect (F64(guests.size) - expected).abs() < 3.0 * expected.sqrt()
    expect guests[0].due < 60 and 2340 < guests[guests.size - 1].due <= 2400
  }
}

test "three guests in five come to the middle gate, and each starts in its own gate's porch" {
  guests = guest_list(70)
  percents = [0, 1, 2].map(gate => guests.count(guest => guest.gate == gate) * 100 / guests.size)
  expect 18 <= percents[0] <= 21 and 58 <= percents[1] <= 61 and 18 <= percents[2] <= 21
  expect guests.all(guest => (guest.body.at - plan.porch(guest.gate)).length() < 2.2)
}
