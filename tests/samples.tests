// Inputs for comparing the package with the model.

const most = Int.max_value()

// Small numbers, and those around the limits of a word and of a product. The largest Int is
// 7 * 7 * 73 * 127 * 337 * 92737 * 649657, and 3_037_000_500 is the first whose square is larger.
const positive_edges: List<Int> = [
  1,
  2,
  3,
  6,
  7,
  1 << 31,
  3_037_000_499,
  3_037_000_500,
  1 << 32,
  most / 7,
  most / 3,
  1 << 62,
  (1 << 62) + 1,
  3 << 61,
  most - 1,
  most,
]

pub fn edge_integers() -> List<Int> {
  positive_edges + positive_edges.map(n => -n) + [0, Int.min_value()]
}
