fn spread_tens(places: [F64]) -> List<F64> {
  spread(places.map(wanted => Slot { wanted, width: 10.0 }), 0.0, 100.0)
}

test "labels only move when they have to, and share the move" {
  expect spread_tens([20.0, 60.0]) == [20.0, 60.0]
  expect spread_tens([50.0, 50.0, 50.0]) == [40.0, 50.0, 60.0]
  expect spread_tens([0.0, 99.0, 100.0]) == [5.0, 85.0, 95.0]
}

test "labels never overlap or leave the line" (places: List<(u8, u8)>) {
  slots = places.sorted().map(((wanted, width)) => Slot { wanted: F64(wanted), width: F64(width) })
  right = max(slots.sum(slot => slot.width), 255.0)
  var edge = 0.0
  for i, middle in spread(slots, 0.0, right) {
    expect middle - slots[i].width / 2.0 >= edge - 0.001
    edge = middle + slots[i].width / 2.0
  }

  expect edge <= right + 0.001
}
