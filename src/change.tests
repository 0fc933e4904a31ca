expect weights_near(:line, 0.14)[..4] == [0.15, 0.1, 0.2, 0.05]
expect weights_near(:dot, 0.125)[..4] == [0.15, 0.1, 0.2, 0.05]
expect weights_near(:box, 0.35)[..4] == [0.4, 0.3, 0.45, 0.25]
expect weights_near(:box, 1.1)[18..] == [1.6, 0.6]
expect weights_near(:gray, 50.0) == [55.0, 45.0, 60.0, 40.0, 65.0, 35.0, 70.0, 30.0]
expect weights_near(:gray, 48.0) == [50.0, 45.0, 55.0, 40.0, 60.0, 35.0, 65.0, 30.0]

test "the weights are all the other multiples of 0.05 within 0.5" (microns: u16) {
  own = Int(microns) + 500
  expected = List.filled_by(1400, steps => 50 * steps).filter(near => 0 < (near - own).abs() <= 500)
  expect weights_near(:line, F64(own) / 1000.0).sorted_by(weight => weight)
    == expected.map(near => F64(near) / 1000.0)
}

expect moves().map(move => "{move.direction} {move.mm}")[..5]
  == ["down 0.05", "right 0.05", "up 0.05", "left 0.05", "down 0.1"]

expect moves()[79..] == [Move { direction: :left, mm: 1.0 }]

expect [0.0, 20.0, 0.1 + 0.2, 449.123456 + 0.35].map(number => number_text(number))
  == ["0", "20", "0.3", "449.473456"]
