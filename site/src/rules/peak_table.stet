// The peak table as text. The page, the CSV file and the account all print these same cells.
import fields
import ./pipeline { Analysis }
import ./wording { counts_text }

pub data Cells {
  number: Int,
  angle: Text,
  spacing: Text,
  height: Text,
  relative: Text,
  width: Text,
  measured: Text,
}

pub Cells is fields.Fields

// Each case has the name of its field in Cells.
pub table Column | heading: Str {
  number         | "Peak"
  angle          | "2θ (°)"
  spacing        | "d (Å)"
  height         | "Height"
  relative       | "Relative (%)"
  width          | "FWHM (°)"
  measured       | "Measured 2θ (°)"
}

// A figure that can't be worked out is left blank.
pub fn cells_of(analysis: Analysis) -> List<Cells> {
  // The table has each reported peak once, in the same order.
  claim result.size == analysis.rows.size
  claim every i, row in analysis.rows {
    result[i].number == i + 1 and result[i].angle == "{row.angle}"
  }

  tallest = analysis.tallest()?.peak.height else return []
  List.filled_by(analysis.rows.size, i => {
    row = analysis.rows[i]
    Cells {
      number: i + 1,
      angle: "{row.angle}",
      spacing: row.spacing?.to_fixed(4) else "",
      height: counts_text(row.peak.height),
      relative: (100.0 * row.peak.height / tallest).to_fixed(1),
      width: row.peak.width?.to_fixed(2) else "",
      measured: "{row.peak.angle}",
    }
  })
}
