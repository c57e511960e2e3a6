// What a timeline can refuse. An answer that won't fit isn't here, as it's `fraction.Error`'s
// :overflow.

// A change is named by its index in the list that was given, which counts from 0.
pub type Refusal =
  | rate_out_of_range
  | no_tempo_changes
  | too_many_tempo_changes
  | tempo_change(Int, TempoFault)
  | no_meter_changes
  | too_many_meter_changes
  | meter_change(Int, MeterFault)
  | grid_out_of_range
  | no_such_beat
  | part_out_of_range

pub type TempoFault = not_at_zero | out_of_order | too_late | tempo_out_of_range | tempo_too_fine

pub type MeterFault =
  | not_at_bar_one
  | out_of_order
  | too_late
  | beats_out_of_range
  | unit_out_of_range

Refusal is Shown {
  fn text(self) -> Text {
    match self {
      :rate_out_of_range => "the rate has to be from 1 to 1,000,000 ticks a second"
      :no_tempo_changes => "there are no tempo changes"
      :too_many_tempo_changes => "there are more than 10,000 tempo changes"
      :tempo_change(index, fault) => "the tempo change at index {index} {tempo_text(fault)}"
      :no_meter_changes => "there are no meter changes"
      :too_many_meter_changes => "there are more than 10,000 meter changes"
      :meter_change(index, fault) => "the meter change at index {index} {meter_text(fault)}"
      :grid_out_of_range => "the grid has to have from 1 to 1,000,000,000 steps to the whole note"
      :no_such_beat => "the bar has no such beat"
      :part_out_of_range => "the part of a beat has to be from 0 to below 1"
    }
  }
}

table tempo_text(fault: TempoFault) -> Str {
  :not_at_zero        => "has to be at position 0"
  :out_of_order       => "has to be later than the one before"
  :too_late           => "is past position 1,000,000"
  :tempo_out_of_range => "needs a tempo from 1 to 10,000"
  :tempo_too_fine     => "has a tempo whose numerator is above 1,000,000,000"
}

table meter_text(fault: MeterFault) -> Str {
  :not_at_bar_one     => "has to be at bar 1"
  :out_of_order       => "has to be later than the one before"
  :too_late           => "is past bar 1,000,000"
  :beats_out_of_range => "needs from 1 to 1,000 beats in a bar"
  :unit_out_of_range  => "needs from 1 to 1,000 beats in a whole note"
}
