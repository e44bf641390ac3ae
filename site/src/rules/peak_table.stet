// The peak table as text. The page, the CSV file and the account all print these same cells.
import csv
import fields
import ./numbers { DecimalMark }
import ./pipeline { Analysis }
import ./wording { counts_text }

pub data Cells {
  number: Int,
  angle: Text,
  spacing: Text,
  height: Text,
  relative: Text,
  width: Text,
  measured: Text,
}

pub Cells is fields.Fields

// Each case has the name of its field in Cells.
pub table Column | heading: Str {
  number         | "Peak"
  angle          | "2θ (°)"
  spacing        | "d (Å)"
  height         | "Height"
  relative       | "Relative (%)"
  width          | "FWHM (°)"
  measured       | "Measured 2θ (°)"
}

// A figure that can't be worked out is left blank.
pub fn cells_of(analysis: Analysis) -> List<Cells> {
  // The table has each reported peak once, in the same order.
  claim result.size == analysis.rows.size
  claim every i, row in analysis.rows {
    result[i].number == i + 1 and result[i].angle == "{row.angle}"
  }

  // Each of its other cells is that same row's figure.
  claim every i, row in analysis.rows {
    result[i].spacing == (row.spacing?.to_fixed(4) else "")
      and result[i].height == counts_text(row.height)
      and result[i].width == (row.peak.width?.to_fixed(2) else "")
      and result[i].measured == "{row.peak.angle}"
  }

  // Relative heights are shares of the largest height in the table.
  claim analysis.rows.is_empty() or any top in analysis.rows {
    every i, row in analysis.rows {
      not (row.height > top.height)
        and result[i].relative == (100.0 * row.height / top.height).to_fixed(1)
    }
  }

  largest = analysis.rows.max_by(row => row.height)?.height else return []
  List.filled_by(analysis.rows.size, i => {
    row = analysis.rows[i]
    Cells {
      number: i + 1,
      angle: "{row.angle}",
      spacing: row.spacing?.to_fixed(4) else "",
      height: counts_text(row.height),
      relative: (100.0 * row.height / largest).to_fixed(1),
      width: row.peak.width?.to_fixed(2) else "",
      measured: "{row.peak.angle}",
    }
  })
}

// The headings, and then each row.
fn grid(rows: [Cells]) -> List<List<Text>> {
  [Column.all.map(it => Text(it.heading))] + rows.map(row => fields.values(row).map(it => it.text))
}

// The table as plain text, with its columns lined up.
pub fn aligned(rows: [Cells]) -> Text {
  lines = grid(rows)
  widths = Column.all.map(column => lines.map(line => line[Int(column)].char_count()).max() else 0)
  lines
    .map(line => List.filled_by(line.size, i => line[i].pad_start(widths[i])).join("  "))
    .join("\n")
}

// A spreadsheet that uses decimal commas expects semicolons between its cells.
pub fn to_csv(rows: [Cells], mark: DecimalMark) -> Text {
  var writer = csv.Writer.for_people(if mark == :comma { ';' } else { ',' })
  for line in grid(rows) {
    writer.write_row(line.map(cell => cell.replace(".", mark.symbol)))
  }

  // Excel needs the byte-order mark to read θ and Å.
  "\u{feff}{writer.take_text()}"
}
