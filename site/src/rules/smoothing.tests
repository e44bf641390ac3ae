import ../testing/shapes { are_near }

test "the weights are those in Savitzky and Golay's tables" {
  var impulse = List.filled(13, 0.0)
  impulse[6] = 35.0
  expect are_near(smooth(impulse, :savitzky_golay, 2)[4..9], [-3.0, 12.0, 17.0, 12.0, -3.0])
  impulse[6] = 21.0
  expect are_near(smooth(impulse, :savitzky_golay, 3)[3..10], [-2.0, 3.0, 6.0, 7.0, 6.0, 3.0, -2.0])
}

test "a moving average narrows toward the ends" {
  expect are_near(smooth([3.0, 0.0, 9.0, 0.0, 3.0, 18.0], :moving_average, 2), [
    3.0, 4.0, 3.0, 6.0, 7.0, 18.0,
  ])
}

test "a straight line is unchanged" (size: u8, reach: u8, slope: i8) {
  line = List.filled_by(size, i => 50.0 + F64(slope) * F64(i))
  expect are_near(smooth(line, each(Smoother.all), reach), line, tolerance: 1e-6)
}

test "an average of nine readings leaves a third of the noise" {
  expect noise_left(:moving_average, 4).is_near(1.0 / 3.0, 1e-12)
}
