// Plain versions of the sequencer, which find each position by multiplying integers of any size,
// with no playhead.
import big { Integer }
import fraction { Fraction }
import ../tests/model
import ./listening { Ending, Heard }
import ./rhythm { Rhythm }

// The rhythm that a list of counts stands for, with every one of its parts.
pub fn written_out(counts: [Size]) -> Rhythm {
  [count, ..] = counts else return :hit
  :tuplet(List.filled_by(count, _ => written_out(counts[1..])))
}

// The plain version of `listen`, for any rhythm that isn't too deep. It stops at the first length
// or position that no Fraction can hold.
pub fn part_by_part(rhythm: Rhythm, start: Fraction, length: Fraction) -> Heard {
  bar = Span {
    start: Integer.from_int(start.numerator).mul_int(length.denominator),
    length: Integer.from_int(length.numerator).mul_int(start.denominator),
    over: Integer.from_int(start.denominator).mul_int(length.denominator),
  }

  var hits = List<Fraction>()
  ending = add_hits(rhythm, bar, edit hits)
  Heard { hits, ending }
}

// A part's start and length, over one denominator.
data Span { start: Integer, length: Integer, over: Integer }

fn add_hits(rhythm: Rhythm, span: Span, edit hits: List<Fraction>) -> Ending {
  if rhythm is :repeated(count, part) {
    return add_hits(:tuplet(List.filled(count, part)), span, edit hits)
  }

  if rhythm is :hit {
    :ends_at(hit) = ending_at(span.start, span.over) else panic("the part before it ended here")
    hits.push(hit)
  }

  if rhythm is :tuplet(parts) {
    over = span.over.mul_int(parts.size)
    share = ending_at(span.length, over)
    if share is :failed(_) { return share }
    for i, part in parts {
      start = span.start.mul_int(parts.size).add(span.length.mul_int(i))
      end = add_hits(part, Span { start, length: span.length, over }, edit hits)
      if end is :failed(_) { return end }
    }
  }

  ending_at(span.start.add(span.length), span.over)
}

// The plain version of `listen`, for counts that are too large to write out. Their hits are evenly
// spaced, and there are as many as the counts' product.
pub fn evenly_spaced(counts: [Size], start: Fraction, length: Fraction, enough: Int) -> Heard {
  var notes = Integer.from_int(1), hits = List<Fraction>()
  for level, count in counts {
    notes = notes.mul_int(count)
    share = ending_at(Integer.from_int(length.numerator), notes.mul_int(length.denominator))
    if share is :failed(_) { return Heard { hits, ending: share } }
    if level + 1 == 128 { return Heard { hits, ending: :too_deep } }
  }

  over = notes.mul_int(length.denominator)
  step = Integer.from_int(length.numerator).mul_int(start.denominator)
  while hits.size < enough {
    top = over.mul_int(start.numerator).add(step.mul_int(hits.size))
    ending = ending_at(top, over.mul_int(start.denominator))
    :ends_at(position) = ending else return Heard { hits, ending }
    if notes.to_int() == hits.size { return Heard { hits, ending } }
    hits.push(position)
  }

  Heard { hits, ending: :stopped }
}

fn ending_at(top: Integer, bottom: Integer) -> Ending {
  match model.reduced(top, bottom) {
    :exact(n, d) => {
      // The package only holds the model's two numbers, and mustn't change them.
      position = Fraction(n, d)
      expect position.numerator == n and position.denominator == d
      :ends_at(position)
    }
    :overflow => :failed(:overflow)
    :division_by_zero => :failed(:division_by_zero)
  }
}
