type Stride = still | short | long | backward

test "skipping the weighing of an unbroken sweep changes nothing" (
  size: u8,
  oddities: List<(u8, Stride, Text)>,
) {
  var rows = List<Row>(), angle = 40.0
  for position in 0..Int(size % 40) {
    (_, stride, text) = oddities.first_where(it => it.0 == position) else (0, :short, "")
    angle += match stride {
      :still => 0.0
      :short => 0.02
      :long => 0.5
      :backward => -0.02
    }

    rows.push(Row { position, text, reading: Reading { angle, counts: 1.0 } })
  }

  expect out_of_turn(rows) == strays_by_weight(rows)
}
