fn numbers_in(text: Str) -> List<List<F64>> {
  lines = text.lines().map(line => split_fields(line))
  mark = decimal_mark(lines.filter_map(fields => first_mark(fields)))
  lines.map(fields => leading_numbers(fields, mark))
}

test "every usual punctuation gives the same reading" {
  line = each(
    "28.44 1532",
    "  28.44    1532  ",
    "28.44\t1532",
    "\t28.44 1532",
    "28.44,1532",
    "28.44, 1532",
    "28.44 , 1532",
    "28.44;1532",
    "28,44;1532",
    "28,44 1532",
    "28,44\t1532,0",
    `"28,44","1532"`,
    `"28,44",1532`,
    `"28,44", "1532"`,
    `"28,44" "1532"`,
    `"28.44 1532"`,
    `"28,44","1532" # shutter`,
    `"28,44",1532,"a remark that goes on, 2`,
    `28,44, 1532, "OK"`,
    `28,44;1532;slit "A", 2`,
    "2.844E+01 1.532e3",
    "28.44 1532 # shutter",
    "28.44,1532 OVERFLOW",
    "28.44,1532,",
    "28.44, 1532,",
    "28.44, 1,532",
    "28.44\t1532 # shutter",
  )
  expect numbers_in(line) == [[28.44, 1532.0]]
}

test "a thousands separator doesn't shrink a count" {
  line = each("28.44\t1,532", "28,44;1.532", "28,44;1 532", "28.44,1 532", "28,44\t1\u{202f}532,0")
  expect numbers_in(line) == [[28.44, 1532.0]]
}

test "a fraction with the wrong mark isn't blown up into thousands" {
  expect numbers_in(each("28,44;0.532", "28,44;1532.000", "28,44;15.32")) == [[28.44]]
}

test "a whole angle takes its decimal mark from the other lines" {
  expect numbers_in("27.98\t990\n28\t1,532\n28.02\t980")[1] == [28.0, 1532.0]
  expect numbers_in("27,98\t0,990\n28\t1,532\n28,02\t0,980")[1] == [28.0, 1.532]
}

test "an empty cell isn't filled from the next column" {
  expect numbers_in(each("28.44;;39", "28.44\t\t39", "28.44,,39")) == [[28.44]]
}

test "chatter has no leading numbers" {
  line = each("# 40 30", "TEMP 24.1 40", "12:03:44 shutter open", "2027-01-08 9", "NaN 3", "---")
  expect numbers_in(line)[0].is_empty()
}

test "a count is read back exactly" (hundredths: u16, count: u32) {
  angle = F64(hundredths) / 100.0
  separator = each(" ", "\t", ";", ",", ", ")
  expect numbers_in("{angle.to_fixed(2)}{separator}{count}") == [[angle, F64(count)]]
}

test "a decimal comma isn't taken for the comma between two columns" {
  expect numbers_in("28,44, 1532") == [[28.44, 1532.0]]
}

test "any decimal mark can go with any separator that differs from it" (
  mark: DecimalMark,
  hundredths: u16,
  tenths: u32,
) {
  numbers: List<F64> = [F64(hundredths) / 100.0, F64(tenths) / 10.0, 39.0]
  cells: List<Text> = [numbers[0].to_fixed(2), "{numbers[1]}", "39"]
  size = each(2, 3)
  separator = each(" ", "   ", "\t", " \t", ";", " ; ", ", ", " , ", ",   ")
  line = cells[..size].map(cell => cell.replace(".", mark.symbol)).join(separator)
  expect numbers_in(line) == [numbers[..size].list()]
}
