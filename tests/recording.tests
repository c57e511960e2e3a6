// Recording a hit and then quantizing it, in the way that callers copy from the README.
import timeline { Timeline }
import ./pieces { common_time, over, steady }

const readme: [u8] = embed "../README.md"

// The grid that the README's example records on.
fn advised_grid() -> Int {
  call = readme.cut_bytes("recorded = piece.position_at(").1 else panic("the example has gone")
  grid = call.cut(')').0.cut(',').1 else panic("the example has no grid")
  grid.trim().replace("_", "").to_int() else panic("the example's grid isn't a number")
}

test "a hit that's played just before a tie goes to the earlier line" {
  piece = Timeline(48_000, steady(), common_time())
  fine = advised_grid()
  lines = [2990, 2999, 3000].map(tick => piece.quantize(piece.position_at(tick, fine), 16))
  expect "{lines}" == "[0, 0, 1/16]"
  expect piece.position_at(2990, fine) == over(31_145_833, 1_000_000_000)
}

test "a coarser grid records that hit as the tie" {
  expect Timeline(48_000, steady(), common_time()).position_at(2990, 3840) == over(1, 32)
}
