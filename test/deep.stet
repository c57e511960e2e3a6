// Makes and plays deep rhythms with the built sequencer, under limits on its time and memory.
import fraction { Fraction }
import tasks
import ../demo/rhythm { Rhythm, nested }

const counts: List<Size> = [3, 5, 7, 3, 5, 7, 3, 5, 7, 3, 5]
const hits_in_bar = 17_364_375
const levels = 1_000_000

fn play_every_hit(bar: Rhythm) {
  claim never allocates

  var hits = 0
  end = bar.play(fraction.zero, fraction.one, hit => {
    if hit != Fraction(hits, hits_in_bar) { panic("hit {hits} is at {hit}") }
    hits += 1
  })

  if hits != hits_in_bar or end != fraction.one { panic("{hits} hits end at {end}") }
}

fn expect_refusal(count: Size, expected: Str) {
  bar = nested(List.filled(levels, count))
  _ = bar.play(fraction.zero, fraction.one, _ => panic("counts of {count} gave a hit")) catch why {
    if "{why}" != expected { panic("counts of {count} failed with: {why}") }
    return
  }

  panic("counts of {count} weren't refused")
}

fn main() {
  tasks.isolated(limits: tasks.Limits { memory: 2 << 20 }, () => play_every_hit(nested(counts)))

  // These limits go by how many counts there are, and not by how large they are.
  limits = tasks.Limits { cpu: :total(1s), memory: 64 * levels }
  tasks.isolated(limits: limits, () => expect_refusal(0, "{fraction.Error.division_by_zero}"))
  tasks.isolated(limits: limits, () => expect_refusal(1, "{TooDeep {}}"))
  for count in [2, 7, 1_000_000_000, 1 << 56] {
    tasks.isolated(limits: limits, () => expect_refusal(count, "{fraction.Error.overflow}"))
  }
}
