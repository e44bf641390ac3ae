// Removes the one or two stray readings that a cosmic ray or an electrical glitch leaves.
import ./maths { median }
import ./noise { sigma_per_deviation }

// The top of a real peak stands up to about three times its neighbours' scatter above their median.
const least_scatters = 4.0

// This is a Hampel filter. A reading is replaced by the median of those within `reach` of it if
// it's more than `cutoff` times the noise away from that, and is also far outside their own
// scatter. A real peak survives because its flanks scatter widely.
pub fn remove_spikes(counts: [F64], reach: Size, cutoff: F64, noise: F64) -> List<F64> {
  claim result.size == counts.size

  List.filled_by(counts.size, i => cleaned(counts[i], window_at(counts, i, reach), cutoff, noise))
}

// Near an end the window slides inward and keeps its size, so that a spike there is still outvoted.
fn window_at(counts: [F64], middle: Int, reach: Size) -> [F64] {
  size = min(2 * reach + 1, counts.size)
  start = (middle - reach).clamp(0, counts.size - size)
  counts[start..start + size]
}

fn cleaned(count: F64, window: [F64], cutoff: F64, noise: F64) -> F64 {
  // Most readings are close to all of their neighbours, and this saves finding their medians.
  if window.all(other => (count - other).abs() <= cutoff * noise) { return count }

  middle = median(window)
  scatter = sigma_per_deviation * median(window.map(other => (other - middle).abs()))
  is_spike = (count - middle).abs() > max(cutoff * noise, least_scatters * scatter)
  if is_spike { middle } else { count }
}
