// Reads the numbers on one line of an export, however the instrument punctuates them.

pub table DecimalMark | symbol: Str | thousands: Str {
  point               | "."         | ","
  comma               | ","         | "."
}

const spaces = ascii_set(" ")
const cell_separators = ascii_set("\t;,")

// Either cell may be quoted, where a unit comes between two numbers.
const separators = ascii_set(" \t;,\"")
const number_bytes = ascii_set("0123456789.,+-eE\"")

const degree_units: List<Text> = ["°", "deg"]

// A line with a quoted cell is CSV. Any other is split at its semicolons or tabs, or else at its
// spaces, or else at its commas. Commas come last because a French export uses them as decimal
// marks.
pub fn split_fields(line: Str) -> List<Text> {
  if separator_beside_quotes(line) is some(separator) { return cells_between(line, separator) }

  plain = if line.has('"') { line.replace(`"`, "") } else { Text(line) }
  if plain.has(';') { return fields_between(plain, ';') }
  if plain.trim().has('\t') { return fields_between(plain, '\t') }

  // In "28,44, 1532", only the comma that has a space after it parts two fields.
  if plain.cut_text(", ") is (first, some(rest))
      and first.trim().replace(",", ".").to_float() is not none
      and starts_like_number(rest.trim()) {
    return fields_between("{plain} ".replace(", ", ";"), ';')
  }

  words = fields_between(plain, ' ')
  if words is [first, second, ..] and is_one_number(first) and starts_like_number(second) {
    return words
  }

  // The comma in "28,00 deg 312" is a decimal mark too.
  if words is [first, unit, next, ..]
      and is_one_number(first)
      and degree_units.has(unit)
      and starts_like_number(next) {
    return words
  }

  fields_between(plain, ',')
}

// What comes just before a line's first quoted cell, or just after it if the line starts with it.
fn separator_beside_quotes(line: Str) -> u8? {
  (before, rest) = line.trim().cut('"')
  (_, after) = (try rest).cut('"')
  beside = try if before.is_empty() { (try after).bytes.first() } else { before.bytes.last() }
  if cell_separators.has(beside) { beside } else { none }
}

// Unlike the CSV library, this takes a quote that's never closed, and a remark after a quoted cell.
fn cells_between(line: Str, separator: u8) -> List<Text> {
  text = line.trim()
  var cells = List<Text>(), start = 0, is_quoted = false
  for i, byte in text.bytes {
    if byte == '"' { is_quoted = not is_quoted }
    if byte == separator and not is_quoted {
      cells.push(text[start..i])
      start = i + 1
    }
  }

  cells.push(text[start..])
  cells.map(cell => Text(cell.replace(`"`, "").trim()))
}

// An empty cell keeps its place, so that the cells after it stay in their own columns.
fn fields_between(line: Str, separator: u8) -> List<Text> {
  var fields = List<Text>()
  for field in line.trim().split(separator) {
    if separator != ' ' or not field.is_empty() { fields.push(field.trim()) }
  }

  fields
}

// Turns "1532 OVERFLOW" into "1532", but leaves "1 532" whole.
fn without_remark(field: Str) -> Str {
  if not field.has(' ') { return field }
  (first, rest) = field.cut(' ')
  if rest is some(more) and starts_like_number(more.trim()) { field } else { first }
}

// The words after a field's number, such as the "kV" of "40 kV".
pub fn remark(field: Str) -> Str {
  if field.has(' ') { field[without_remark(field).size..].trim() } else { "" }
}

// The "°" or "deg" that follows the first number, on most of the lines that could be readings.
pub fn degree_unit(lines: [Text]) -> Text? {
  for unit in degree_units {
    var lead = lines.count(line => cut_at_unit(line, unit) is not none)
    for line in lines {
      if lead == 0 { break }
      if cut_at_unit(line, unit) is none and could_be_reading(line) { lead -= 1 }
    }

    if lead > 0 { return unit }
  }

  none
}

fn could_be_reading(line: Str) -> Bool {
  fields = split_fields(line)
  DecimalMark.all.any(mark => leading_numbers(fields, mark).size >= 2)
    or degree_units.any(unit => cut_at_unit(line, unit) is not none)
}

// Turns "20.00° 312" into "20.00 312". In "20.00 deg, 312" the unit is only a remark, and stays.
pub fn without_unit(line: Str, unit: Text?) -> Text {
  name = unit else return line
  (angle, rest) = cut_at_unit(line, name) else return line
  if remark(split_fields(line)[0]) == name { Text(line) } else { "{angle}{rest}" }
}

// What comes before and after `unit`, if it's between a line's first two numbers.
fn cut_at_unit(line: Str, unit: Str) -> (Str, Str)? {
  text = line.trim()
  after = text.trim_start_chars(number_bytes)
  rest = try after.trim_start_chars(spaces).strip_prefix(unit)
  (angle, next) = (text[..text.size - after.size], rest.trim_start_chars(separators))
  if angle != "" and next != rest and starts_like_number(next) { (angle, rest) } else { none }
}

fn starts_like_number(field: Str) -> Bool {
  not field.is_empty() and field[0] is '0'..='9' | '+' | '-' | '.'
}

fn is_one_number(word: Str) -> Bool {
  not word.ends_with(",") and word.bytes.count(byte => byte is '.' | ',') <= 1
}

// Each line votes with its first mark. The whole file has to decide, since "1,234" alone could be
// either a thousand counts or one.
pub fn decimal_mark(votes: [DecimalMark]) -> DecimalMark {
  if votes.count(vote => vote == :comma) * 2 > votes.size { :comma } else { :point }
}

pub fn first_mark(fields: [Text]) -> DecimalMark? {
  for field in fields {
    number = without_remark(field)
    if not starts_like_number(number) { return none }
    if number.has('.') { return :point }
    if number.has(',') { return :comma }
  }

  none
}

// Returns each field's number, as far as the first field that has none.
pub fn leading_numbers(fields: [Text], mark: DecimalMark) -> List<F64> {
  var numbers = List<F64>()
  for field in fields {
    number = read_number(without_remark(field), mark) else break
    numbers.push(number)
  }

  numbers
}

// Whether only spaces part a line's first two fields.
pub fn is_spaced(line: Str, fields: [Text]) -> Bool {
  fields.size >= 2 and starts_with_both(line, fields[0], fields[1])
}

fn starts_with_both(line: Str, first: Str, second: Str) -> Bool {
  rest = line.trim().strip_prefix(first) else return false
  rest.trim_start_chars(spaces).starts_with(second)
}

// Turns the three numbers of "28,44 1 532" into an angle and one count. Any other line's numbers
// stay as they are.
pub fn with_thousands_joined(line: Str, fields: [Text], numbers: [F64]) -> List<F64> {
  if numbers.size < 3 { return numbers }
  groups = fields[1..numbers.size]
  is_one_count = groups.all(group => group.bytes.all(byte => byte.is_digit()))
    and groups[0].size <= 3
    and groups[1..].all(group => group.size == 3)
    and starts_with_both(line, fields[0], groups.join(" "))
  if is_one_count and groups.join("").to_float() is some(count) {
    [numbers[0], count]
  } else {
    numbers
  }
}

fn read_number(field: Str, mark: DecimalMark) -> F64? {
  if mark == :point and field.to_float() is some(number) { return number }

  (whole, fraction) = field.cut_text(mark.symbol)
  digits = try ungrouped(whole, mark)
  if fraction is some(rest) { "{digits}.{rest}".to_float() } else { digits.to_float() }
}

// Turns "12 345" into "12345". Returns none if the groups aren't thousands.
fn ungrouped(whole: Str, mark: DecimalMark) -> Text? {
  spaced = whole.replace(mark.thousands, " ").replace("\u{a0}", " ").replace("\u{202f}", " ")
  groups = spaced.split(' ').list()
  if groups.size > 1 {
    leading = try groups[0].to_int()
    if leading == 0 or not (-999 <= leading <= 999) { return none }
    if groups[1..].any(group => group.size != 3) { return none }
  }

  groups.join("")
}
