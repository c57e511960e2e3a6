#!/bin/sh
# A caller that says `must not panic` proves some of this package's claims again, and doesn't get
# proofs/found. So a proof that only just passes here can stop that caller's release.
#
# It also has a copy of the demo's sequencer, so that no rhythm can crash one that starts from it,
# and it makes a timeline from any numbers and asks it each question.
set -e
package=$PWD
work=$(mktemp -d)
trap 'rm -rf "$work"' EXIT

stet new "$work/caller" tool empty
cd "$work/caller"
stet add "$package" rhythm/fraction
rm -f src/*.tests
sed -e 's|^import fraction|import rhythm/fraction|' \
  -e 's|^import subdividing|import rhythm/fraction/subdividing|' \
  "$package/demo/rhythm.stet" > src/rhythm.stet
cat > src/main.stet <<'STET'
must not panic

import rhythm/fraction { Fraction }
import rhythm/fraction/timeline { MeterChange, Place, TempoChange, Timeline }
import ./rhythm { nested }

fn main() {
  a = Fraction(Random.below(1000) - 500, Random.below(1000))
  b = Fraction(Random.below(1000), 7)
  answer = a.add(b).mul(a.sub(b)).div(b)
  Console.print("{answer} {answer.floor()} {answer.to_ticks(3840)}")
  Console.print("{a.compare(b)} {a.is_less_than(b)}")

  bar = nested(List.filled_by(Random.below(1 << 30), _ => Size(Random.below(1000))))
  Console.print("{bar.play(a, b, hit => Console.print("{hit}"))}")

  n = Random.below(1 << 62) - 500
  piece = Timeline(n, [TempoChange { position: a, tempo: b }], [MeterChange { bar: n, beats: n, unit: n }])
  Console.print("{piece.tick_of(a)} {piece.position_at(n, n)} {piece.place_of(a).bar}")
  Console.print("{piece.position_of(Place { bar: n, beat: n, part: b })} {piece.quantize(a, n)}")
}
STET
stet prove
