// Makes and plays deep rhythms with the built sequencer, under limits on its time and memory.
import fraction { Fraction }
import tasks
import ../demo/rhythm { Rhythm, nested }

const counts: List<Size> = [3, 5, 7, 3, 5, 7, 3, 5, 7, 3, 5]
const hits_in_bar = 17_364_375

fn play_every_hit(bar: Rhythm) {
  claim never allocates

  var hits = 0
  end = bar.play(fraction.zero, fraction.one, hit => {
    if hit != Fraction(hits, hits_in_bar) { panic("hit {hits} is at {hit}") }
    hits += 1
  })

  if hits != hits_in_bar or end != fraction.one { panic("{hits} hits end at {end}") }
}

fn refuse_a_million_levels() {
  ones = List.filled(1_000_000, Size(1))
  _ = nested(ones).play(fraction.zero, fraction.one, _ => {}) catch TooDeep(_) { return }
  panic("a million levels were played")
}

fn main() {
  tasks.isolated(limits: tasks.Limits { memory: 2 << 20 }, () => play_every_hit(nested(counts)))
  tasks.isolated(limits: tasks.Limits { cpu: :total(1s) }, refuse_a_million_levels)
}
