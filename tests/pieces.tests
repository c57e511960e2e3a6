// Tempo and meter changes for the timeline's tests.
import fraction { Fraction }
import timeline { MeterChange, TempoChange }

pub fn over(numerator: Int, denominator: Int) -> Fraction {
  Fraction(numerator, denominator) catch _ { panic("the denominator is positive") }
}

// A change to a whole tempo, at a whole position.
pub fn tempo(position: Int, per_minute: Int) -> TempoChange {
  TempoChange { position: Fraction.whole(position), tempo: Fraction.whole(per_minute) }
}

pub fn meter(bar: Int, beats: Int, unit: Int) -> MeterChange { MeterChange { bar, beats, unit } }

pub fn steady() -> List<TempoChange> { [tempo(0, 120)] }

pub fn common_time() -> List<MeterChange> { [meter(1, 4, 4)] }
