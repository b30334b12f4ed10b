// When two distances tie, because rounding could explain their difference.

// Distances have no units, so one margin serves them all.
const margin = 1e-9

pub fn farthest_tie(distance: F64) -> F64 { distance + margin }

// A distance that only rounding put beyond the limit is at the limit.
pub fn snap_to_limit(distance: F64, limit: F64) -> F64 {
  if limit < distance <= farthest_tie(limit) { limit } else { distance }
}
