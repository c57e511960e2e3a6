// Plays a bar of each of a few rhythms, and shows how far the same bar drifts on a tick grid.
// Then it plays an accelerando through a change of meter.
import fraction { Fraction }
import timeline { MeterChange, Place, TempoChange, Timeline }
import ./rhythm { Rhythm, nested }

const ticks_per_bar = 3840  // A bar of 4/4, at the usual 960 ticks to a quarter note.
const columns = 105

fn main() {
  show("Triplets", nested([3]))
  show("Septuplets", nested([7]))
  show("A fill that tightens", :tuplet([:hit, :tuplet([:hit, :rest, :hit]), roll()]))
  show("Sevenths inside fifths inside triplets", nested([3, 5, 7]))
  show_deepest_nesting()
  show_accelerando()
}

fn roll() -> Rhythm { :tuplet([:hit, :rest, :hit, nested([3]), nested([7])]) }

fn show(name: Str, bar: Rhythm) {
  var hits = List<Fraction>()
  end = bar.play(fraction.zero, fraction.one, position => hits.push(position))

  var lane = List.filled(columns, ".")
  for position in hits { lane[position.to_ticks(columns, :floor)] = "x" }

  Console.print("{name}: {hits.size} hits, the last at {hits[hits.size - 1]}")
  Console.print("|{lane.join("")}|")
  Console.print("  exact lengths end at tick {end.to_ticks(ticks_per_bar)}")
  Console.print("  rounded lengths end at tick {rounded_ticks(bar, fraction.one)}\n")
}

// What a sequencer gets if it rounds each note's length to the grid, and then adds them up.
fn rounded_ticks(bar: Rhythm, length: Fraction) -> Int {
  match bar {
    :hit | :rest => length.to_ticks(ticks_per_bar)
    :tuplet(parts) => {
      share = length.div(Fraction.whole(parts.size))
      parts.sum(part => rounded_ticks(part, share))
    }
    :repeated(count, part) => count * rounded_ticks(part, length.div(Fraction.whole(count)))
  }
}

fn show_deepest_nesting() {
  tuplets = [3, 5, 7]
  var length = fraction.one, depth = 0
  loop {
    length = length.div(Fraction.whole(tuplets[depth % tuplets.size])) catch :overflow { break }
    depth += 1
  }

  Console.print("Nesting 3, 5, 7, 3, 5, 7... {depth} deep leaves a note of {length} of a bar.")
  Console.print("One level more is reported as an overflow.")
}

// Three bars of 4/4 and then 7/8, from 100 quarter notes a minute and one faster on each of them.
fn show_accelerando() {
  tempos = List.filled_by(20, i => TempoChange {
    position: Fraction(i, 4),
    tempo: Fraction.whole(100 + i),
  })

  meters = [MeterChange { bar: 1, beats: 4, unit: 4 }, MeterChange { bar: 4, beats: 7, unit: 8 }]
  piece = Timeline(48_000, tempos, meters)

  Console.print("\nThe sample of each beat in an accelerando from 100, at 48,000 a second:")
  for bar in 1..=5 {
    meter = meters.last_where(change => change.bar <= bar) else meters[0]
    var line = "  bar {bar} in {meter.beats}/{meter.unit}:"
    for beat in 1..=meter.beats {
      position = piece.position_of(Place { bar, beat, part: fraction.zero })
      line.add(" {piece.tick_of(position)}".pad_start(8))
    }

    Console.print(line)
  }
}
