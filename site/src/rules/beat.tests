// Chatter that comes in turn, but is off the sweep's beat.
import ../testing/exports { Dialect, around_forty }
import ./export { read_export }

test "a header's numbers neither replace the first count nor come before it" {
  header = each("start end\n39.80 40.20", "kV mA\n39.5 30", "start end\n39.79 40.21")
  rows = around_forty().map(line => line.replace(",", " ") + ".0")
  read = read_export("{header}\n2theta counts\n" + rows.join("\n"))
  expect read.scan?.counts == List.filled(21, 500.0)
}

test "a status line isn't squeezed in between two readings" {
  text = List.filled_by(21, i => "{(39.81 + 0.02 * F64(i)).to_fixed(2)},500\n40 30").join("\n")
  expect read_export(text).scan?.counts == List.filled(21, 500.0)
}

test "numbers that are off the sweep's beat are chatter, in a header, a footer or a status line" (
  dialect: Dialect,
  thousandths: u16,
  is_downward: Bool,
) {
  // The sweep stops at every fiftieth of a degree, and the chatter is between two of those.
  near = F64(39_300 + 20 * (thousandths % 70) + 3 + thousandths / 70 % 15) / 1000.0
  rising = around_forty().map(line => in_dialect(line, dialect))
  rows = if is_downward { rising.reversed() } else { rising }
  labelled: List<Text> = ["kV mA", in_dialect("{near},30", dialect), "ready"]
  status: List<Text> = [in_dialect("{near},30.5", dialect)]
  place = each(-2..=21)
  lines = match place {
    -2 => labelled + rows
    -1 => rows + labelled
    else => rows[..place] + status + rows[place..]
  }

  expect read_export(lines.join("\n")).scan?.counts == List.filled(21, 500.0)
}

fn in_dialect(line: Str, dialect: Dialect) -> Text {
  line.replace(",", dialect.separator).replace(".", dialect.mark)
}

test "rounded angles, trimmed zeros and status lines don't put a reading off the beat" (
  ten_thousandths: u8,
  start: u8,
  status_after: u8,
) {
  step = F64(110 + Int(ten_thousandths)) / 10_000.0
  places = each(2, 3, 4)
  lines = List.filled_by(1000, i => {
    angle = (19.98 + F64(start % 5) / 100.0 + step * F64(i)).round_to(places)
    "{angle} {i}" + if i % 998 == status_after % 3 { "\nshutter open" } else { "" }
  })

  expect read_export(lines.join(each("\n", "\n\n"))).scan?.counts
    == List.filled_by(1000, i => F64(i))
}
