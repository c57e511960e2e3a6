#!/bin/sh
# A caller that says `must not panic` proves some of this package's claims again, and doesn't get
# proofs/found. So a proof that only just passes here can stop that caller's release.
set -e
package=$PWD
work=$(mktemp -d)
trap 'rm -rf "$work"' EXIT

stet new "$work/caller" tool empty
cd "$work/caller"
stet add "$package" rhythm/fraction
rm -f src/*.tests
cat > src/main.stet <<'STET'
must not panic

import rhythm/fraction { Fraction }

fn main() {
  a = Fraction(Random.below(1000) - 500, Random.below(1000))
  b = Fraction(Random.below(1000), 7)
  answer = a.add(b).mul(a.sub(b)).div(b)
  Console.print("{answer} {answer.floor()} {answer.to_ticks(3840)}")
  Console.print("{a.compare(b)} {a.is_less_than(b)}")
}
STET
stet prove
