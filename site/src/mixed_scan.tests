// Scans with peaks of different widths, for the page's tests.
import ./doublet_scan { export_of }
import ./rules/shapes { bell }

// A sharp peak at 67.5°, and a broad one at 70.5° whose middle reading has `spike` added.
pub fn mixed_export(spike: F64 = 0.0) -> Text {
  export_of(angle => {
    extra = if angle.is_near(70.5, 0.001) { spike } else { 0.0 }
    bell(angle, 67.5, 0.1, 2000.0) + bell(angle, 70.5, 0.3, 1800.0) + extra
  })
}

// A peak and its Kα₂, too broad to be told apart.
pub fn merged_export() -> Text {
  export_of(angle => bell(angle, 69.12, 0.3, 2000.0) + bell(angle, 69.315, 0.3, 1000.0))
}
