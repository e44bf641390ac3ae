// Turns an export's text into lines of numbers. One line can't show how they're written, so that's
// guessed from them all.
import ./maths { commonest }
import ./numbers { DecimalMark }

// `column_count` is how many numbers the usual line has.
pub data Sheet { lines: List<Line>, notation: Notation, column_count: Int }

// What the whole export shows of how its numbers are written. `degrees` is the "°" or "deg" that
// most of its angles have.
pub data Notation { degrees: Text?, mark: DecimalMark, joins_thousands: Bool }

pub data Line {
  text: Text,
  // The text without its angle's unit, and the fields that it's split into.
  bare: Text,
  fields: List<Text>,
  // The fields' numbers, as far as the first that has none.
  values: List<F64> = [],
  // How many spaces were taken to group the count's thousands.
  gaps_in_count: Int = 0,
}

// Each guess needs the lines to have been read as far as the guess before it allows.
pub fn read_sheet(text: Str) -> Sheet {
  claim result.lines.size == lines_of(text).size
  claim every i, line in result.lines {
    line.text == lines_of(text)[i]
      and line.fields
        == numbers.split_fields(numbers.without_unit(line.text, result.notation.degrees))
      and identical(line.values[..], numbers_on(line.text, result.notation))
  }

  texts = lines_of(text)
  degrees = numbers.degree_unit(texts)
  var lines = texts.map(written => Line.split(written, degrees))

  mark = numbers.decimal_mark(lines.filter_map(line => numbers.first_mark(line.fields)))
  for edit line in lines { line.values = numbers.leading_numbers(line.fields, mark) }

  column_count = usual_column_count(lines)
  joins_thousands = column_count == 2 and are_pairs_spaced(lines, degrees)
  if joins_thousands { join_thousands(edit lines) }
  Sheet { lines, notation: Notation { degrees, mark, joins_thousands }, column_count }
}

pub spec fn numbers_on(line: Str, notation: Notation) -> [F64] {
  bare = numbers.without_unit(line, notation.degrees)
  fields = numbers.split_fields(bare)
  apart = numbers.leading_numbers(fields, notation.mark)
  if notation.joins_thousands { numbers.with_thousands_joined(bare, fields, apart) } else { apart }
}

pub fn lines_of(text: Str) -> List<Text> {
  text
    .replace("\u{feff}", "")
    .replace("\r\n", "\n")
    .replace("\r", "\n")
    .lines()
    .map(line => Text(line))
}

fn Line.split(take text: Text, degrees: Text?) -> Line {
  bare = numbers.without_unit(text, degrees)
  fields = numbers.split_fields(bare)
  Line { text, bare, fields }
}

fn join_thousands(edit lines: List<Line>) {
  claim lines.size == (old lines).size
  claim every i, line in old lines {
    lines[i].text == line.text
      and lines[i].fields == line.fields
      and identical(
        lines[i].values,
        numbers.with_thousands_joined(line.bare, line.fields, line.values),
      )
  }

  for edit line in lines {
    joined = numbers.with_thousands_joined(line.bare, line.fields, line.values)
    line.gaps_in_count = line.values.size - joined.size
    line.values = joined
  }
}

fn usual_column_count(lines: [Line]) -> Int {
  commonest(lines.map(line => line.values.size).filter(count => count >= 2)) else 2
}

// Whether the usual line of two numbers parts them by spaces. A status line such as "40 kV, 30 mA"
// has no say, since there may be one for every reading.
fn are_pairs_spaced(lines: [Line], degrees: Text?) -> Bool {
  var votes = List<Bool>()
  for line in lines {
    if line.values.size != 2 { continue }
    remark = numbers.remark(line.fields[0])
    if remark == "" or degrees == remark { votes.push(numbers.is_spaced(line.bare, line.fields)) }
  }

  commonest(votes) else false
}
