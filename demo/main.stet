// Plays a bar of each of a few rhythms, and shows how far the same bar drifts on a tick grid.
import fraction { Fraction }
import ./rhythm { Rhythm, nested }

const ticks_per_bar = 3840  // A bar of 4/4, at the usual 960 ticks to a quarter note.
const columns = 105

fn main() {
  show("Triplets", nested([3]))
  show("Septuplets", nested([7]))
  show("A fill that tightens", :tuplet([:hit, :tuplet([:hit, :rest, :hit]), roll()]))
  show("Sevenths inside fifths inside triplets", nested([3, 5, 7]))
  show_deepest_nesting()
}

fn roll() -> Rhythm { :tuplet([:hit, :rest, :hit, nested([3]), nested([7])]) }

fn show(name: Str, bar: Rhythm) {
  var hits = List<Fraction>()
  end = bar.play(fraction.zero, fraction.one, position => hits.push(position))

  var lane = List.filled(columns, ".")
  for position in hits { lane[position.to_ticks(columns, :floor)] = "x" }

  Console.print("{name}: {hits.size} hits, the last at {hits[hits.size - 1]}")
  Console.print("|{lane.join("")}|")
  Console.print("  exact lengths end at tick {end.to_ticks(ticks_per_bar)}")
  Console.print("  rounded lengths end at tick {rounded_ticks(bar, fraction.one)}\n")
}

// What a sequencer gets if it rounds each note's length to the grid, and then adds them up.
fn rounded_ticks(bar: Rhythm, length: Fraction) -> Int {
  :tuplet(parts) = bar else return length.to_ticks(ticks_per_bar)
  share = length.div(Fraction.whole(parts.size))
  parts.sum(part => rounded_ticks(part, share))
}

fn show_deepest_nesting() {
  tuplets = [3, 5, 7]
  var length = fraction.one, depth = 0
  loop {
    length = length.div(Fraction.whole(tuplets[depth % tuplets.size])) catch :overflow { break }
    depth += 1
  }

  Console.print("Nesting 3, 5, 7, 3, 5, 7... {depth} deep leaves a note of {length} of a bar.")
  Console.print("One level more is reported as an overflow.")
}
