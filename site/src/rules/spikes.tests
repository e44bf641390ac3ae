import ../testing/shapes { bell }

test "a lone high or low reading is replaced, wherever it falls" {
  flat = List.filled(12, 100.0)
  var counts = copy flat
  counts[each(0..12)] = each(900.0, 0.0)
  expect remove_spikes(counts, each(1, 3, 7), 5.0, 10.0) == flat
}

test "a reading has to pass the cutoff to be a spike" {
  expect remove_spikes([0.0, 0.0, 50.0, 0.0, 0.0], 2, 5.0, 10.0)[2] == 50.0
  expect remove_spikes([0.0, 0.0, 51.0, 0.0, 0.0], 2, 5.0, 10.0)[2] == 0.0
}

test "a double spike needs a wider window" {
  counts = [0.0, 0.0, 0.0, 500.0, 500.0, 0.0, 0.0, 0.0]
  expect remove_spikes(counts, 1, 5.0, 10.0) == counts
  expect remove_spikes(counts, 2, 5.0, 10.0) == List.filled(8, 0.0)
}

test "a tall, sharp peak is left alone" {
  (centre, width) = (each(20.0, 20.25, 20.5), each(3.0, 5.0, 12.0))
  counts = List.filled_by(41, i => bell(F64(i), centre, width, 50_000.0))
  expect remove_spikes(counts, 3, 6.0, 10.0) == counts
}

test "a spike on a peak's flank is caught" {
  counts = [146.0, 182.0, 196.0, 194.0, 245.0, 683.0, 292.0, 314.0, 319.0, 323.0, 328.0]
  expect remove_spikes(counts, 3, 6.0, 9.0)[5] == 292.0
}

test "a spike has to be over four times its neighbours' scatter" {
  // The median is 0 and the median deviation is 10, so four scatters are 59.3.
  expect remove_spikes([-10.0, 0.0, 59.0, 10.0, -10.0], 2, 1.0, 1.0)[2] == 59.0
  expect remove_spikes([-10.0, 0.0, 60.0, 10.0, -10.0], 2, 1.0, 1.0)[2] == 0.0
}
