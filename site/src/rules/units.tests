// Numbers that have a unit or a remark after them.
import ../testing/answers { reasons_in }
import ../testing/exports { StrongCounts, around_forty, grouped_lines, with_strong }
import ../testing/scans { coarse_export, sharp_peak }
import ./export { read_export }
import ./numbers { DecimalMark }

test "a status line with units is chatter, wherever it falls" {
  var lines = around_forty()
  position = each(0..=21)
  lines.insert(position, each("40 kV, 30 mA", "25 C, 45 %", "40.01 °C;45", "39.9 kV\t30"))
  read = read_export(lines.join("\n"))
  expect read.scan?.counts == List.filled(21, 500.0)
  expect reasons_in(read) == [(position + 1, :chatter)]
}

test "readings may have units of their own" {
  var lines = around_forty().map(line => line.replace(",", " deg, ") + " cps")
  lines[0] = "39.80, 500"
  lines.insert(5, "40 kV, 30 mA")
  read = read_export(lines.join("\n"))
  expect read.scan?.counts == List.filled(21, 500.0) and reasons_in(read) == [(6, :chatter)]
}

test "a remark after a count doesn't cost the reading" {
  var lines = around_forty().map(line => line + ",22")
  lines[10] = "40.00,500 OVERFLOW,22"
  expect read_export(lines.join("\n")).scan?.counts == List.filled(21, 500.0)
}

test "an angle's unit may be followed by just a space" {
  read = read_export("40 kV 30 mA\n" + coarse_export(sharp_peak(), between: each("° ", " deg ")))
  expect read.kept.size == 81 and reasons_in(read) == [(1, :chatter)]
  expect read.scan == read_export(coarse_export(sharp_peak())).scan
}

test "giving most angles their unit changes no reading" (
  strong: StrongCounts,
  mark: DecimalMark,
  bare: u8,
) {
  counts = with_strong(strong)
  (unit, separator) = (each("°", " °", "deg", " deg"), each(" ", "   ", "\t", ";", ", "))
  lines = grouped_lines(counts, mark.symbol, separator, " ")[..bare % 41]
    + grouped_lines(counts, mark.symbol, "{unit}{separator}", " ")[bare % 41..]
  read = read_export("40 kV 30 mA\n" + lines.join("\n"))
  plain = read_export("40 kV 30 mA\n" + coarse_export(counts))
  expect read.scan == read_export(coarse_export(counts)).scan
    and reasons_in(read) == reasons_in(plain)
  expect reasons_in(read).filter(it => it.1 != :dropout) == [(1, :chatter)]
}

test "a line with a unit that no more than half of them have isn't a reading" {
  mark = each(".", ",")
  rows = grouped_lines(sharp_peak(), mark, " ", "")
  status = grouped_lines(List.filled(each(1, 81), 45), mark, each("° ", " deg "), "")
  read = read_export((status + rows).join("\n"))
  expect read.scan?.counts == sharp_peak().map(it => F64(it))
  expect read.skipped.map(it => it.text) == status
}

test "the decimals of a lone angle with a unit aren't taken for its count" {
  var lines = grouped_lines(sharp_peak(), ",", " ", "")
  lines[0] = each("28,00 deg 100", "28,00 ° 100", "28,00° 100")
  expect reasons_in(read_export(lines.join("\n"))) == [(1, :chatter)]
}

test "neither a long header nor a line with another unit upsets a scan in degrees" {
  (usual, other) = each(("° ", " deg "), (" deg ", "° "), ("° ", "°C "), (" deg ", " degC "))
  header = "Anode Cu\n".repeat(100) + "27.95{other}45\n"
  read = read_export(header + coarse_export(sharp_peak(), between: usual))
  expect read.scan == read_export(coarse_export(sharp_peak())).scan and read.skipped.size == 101
}
