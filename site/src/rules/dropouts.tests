// Zeros that the instrument wrote while it wasn't counting.
import random
import ../testing/answers { analysed, report_on, rows_in, usual }
import ../testing/scans {
  export_of, plain_peaks, plain_readings, plain_rows, readings_with, zeroed,
}
import ../testing/shapes { bell }
import ./export { read_export }
import ./findings { finding }
import ./maths { to_float }
import ./scan { Reading }

test "a dropout's lines are listed as one, and make no row" {
  (from, to, lines, rows) = each<(F64, F64, Int, List<Text>)>(
    (39.98, 40.04, 4, ["28.500° 7962", "40.000° 539"]),
    (35.0, 35.06, 4, plain_rows),
    (43.0, 45.0, 101, plain_rows),
  )
  text = export_of(zeroed(plain_readings(), from, to))
  expect rows_in(analysed(text)) == rows
  expect read_export(text).skipped.map(it => it.reason.label) == List.filled(lines, "Beam dropout")
}

test "a lone zero is a dropout, but a lone count of 1 is left for spike removal" {
  (count, set_aside, summary) = each<(F64, List<(Int, Str)>, Str)>(
    (0.0, [(501, "Beam dropout")], "Found no spikes."),
    (1.0, [], "Replaced 1 of 1001 readings. The largest change was 103 counts."),
  )
  var readings = plain_readings()
  readings[500].counts = count
  text = export_of(readings)
  expect read_export(text).skipped.map(it => (it.number, it.reason.label)) == set_aside
  expect finding(:spikes, analysed(text), usual).summary == summary
  expect rows_in(analysed(text)) == plain_rows and not report_on(text).contains("Caution")
}

test "a scan with a count of 1 at every tenth reading keeps its zeros" {
  var readings = readings_with([])
  for i in 0..readings.size {
    readings[i].counts = if i % 10 == 0 { 1.0 } else { 0.0 }
  }

  expect read_export(export_of(readings)).kept.size == 1001
}

// The photons that arrive, if `mean` of them do on average.
fn photons(edit rng: random.Rng, mean: F64) -> F64 {
  if mean > 30.0 { return (mean + mean.sqrt() * rng.normal()).round() }
  var count = 0.0, chance = rng.float()
  while chance > (-mean).exp() { (count, chance) = (count + 1.0, chance * rng.float()) }
  count
}

// 300 readings, with two peaks up to 0.6° wide. `measure` turns each mean into a count.
fn drawn_readings(seed: u32, base: F64, narrowest: F64, measure: fn(F64) -> F64) -> List<Reading> {
  var rng = random.new(seed), readings = List<Reading>()
  (width, height) = (narrowest + (0.6 - narrowest) * rng.float(), 8000.0 * rng.float().powi(3))
  for i in 0..300 {
    angle = (25.0 + 0.02 * F64(i)).round_to(2)
    mean = base + bell(angle, 26.5, width, height) + bell(angle, 29.0, width, height / 3.0)
    readings.push(Reading { angle, counts: measure(mean) })
  }

  readings
}

test "just the zeros of a dropout are set aside, wherever it falls and however long it lasts" (
  seed: u32,
) {
  var rng = random.new(Int(seed) + 1)
  photon = each(1.0, 10.0, 0.25)
  var readings =
    drawn_readings(seed, each(100.0, 2000.0), 0.15, it => photon * photons(edit rng, it))
  if rng.below(2) == 0 { readings.reverse() }

  // During a short one, the beam may come back for a reading at a time.
  first = max(rng.below(320) - 20, 0)
  end = min(first + 1 + rng.below([4, 30, 280][rng.below(3)]), 300)
  flicker = if end - first < 40 { [0, 2, 7][rng.below(3)] } else { 0 }
  var lost = List<Int>()
  for i in first..end {
    if flicker > 0 and (i - first + 1) % flicker == 0 { continue }
    readings[i].counts = 0.0
    lost.push(i + 1)
  }

  read = read_export(export_of(readings))
  expect read.skipped.map(it => it.number) == lost
  expect read.skipped.all(it => it.reason.label == "Beam dropout")
}

test "no dropout lists one of the plain scan's peaks twice, or makes one up" (
  place: u16,
  length: u8,
) {
  from = each(28.0, 39.0, 25.0 + 0.02 * F64(place % 1000)) + 0.02 * F64(place % 50)
  text = export_of(zeroed(plain_readings(), from - 0.01, from + 0.02 * F64(length % 60) + 0.01))
  angles = analysed(text).rows.map(row => to_float(row.angle))
  near = plain_peaks.map(((centre, _)) => angles.count(angle => angle.is_near(centre, 0.5)))
  expect near.all(count => count <= 1) and near.sum() == angles.size
}

test "a weak scan keeps every zero, whatever a photon is written as" (seed: u32) {
  var rng = random.new(Int(seed) + 1)
  (base, photon) = (each(0.02, 0.5, 2.0, 6.0), each(1.0, 100.0))
  readings = drawn_readings(seed, base, 0.1, mean => photon * photons(edit rng, mean))
  expect read_export(export_of(readings)).skipped == []
}

test "so does a calculated pattern, whose peaks stand on nothing" (seed: u32) {
  places = each(0, 2, 15)
  readings = drawn_readings(seed, 0.0, 0.02, mean => mean.round_to(places))
  expect read_export(export_of(readings)).skipped == []
}

test "an angle that's measured again after a dropout keeps its real reading" {
  whole = plain_readings()
  again = whole.filter(it => 39.5 <= it.angle <= 40.5)
  expect read_export(export_of(zeroed(whole, 39.98, 40.04) + again)).kept.map(it => it.reading)
    == whole
}

test "the counts around a dropout are all 15 grains and 3σ, and fall to it at once" {
  (side, is_dropout) = each<(List<F64>, Bool)>(
    ([15.0, 15.0, 15.0, 15.0, 15.0, 14.0], true),
    ([15.0, 15.0, 15.0, 15.0, 14.0], false),
    ([20.0, 200.0, 200.0, 200.0, 200.0], true),
    ([19.0, 200.0, 200.0, 200.0, 200.0], false),
    ([14.0, 0.0, 20.0, 20.0, 20.0, 20.0, 20.0], false),
    ([20.0, 40.0].repeat(20), false),
  )
  counts = List.filled(20, 100.0) + [101.0, 0.0] + side
  expect dropouts(if each(false, true) { counts.reversed() } else { counts }).size
    == if is_dropout { 1 } else { 0 }
}

test "a weak scan keeps its zeros even if each count was divided by its own time" {
  for seed in 0..50 {
    var rng = random.new(seed + 1000)
    readings = drawn_readings(u32(seed), [0.2, 1.0, 3.0][seed % 3], 0.2, mean => {
      photons(edit rng, mean) / (1.0 + 0.01 * rng.normal())
    })

    expect dropouts(readings.map(it => it.counts)) == []
  }
}

test "an export of nothing but zeros has no dropout" {
  expect dropouts(List.filled(each(1, 20), 0.0)) == []
}
