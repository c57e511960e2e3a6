// Gathers a rhythm's hits and its ending, in the shape that the tests and the models share.
import fraction { Fraction }
import ./rhythm { Rhythm }

type Stopped {}
pub type Ending = ends_at(Fraction) | failed(fraction.Error) | too_deep | stopped
pub data Heard { hits: List<Fraction>, ending: Ending }

// Plays a rhythm, and stops it by a failure of the caller's own once it has had enough hits.
pub fn listen(
  rhythm: Rhythm,
  start: Fraction = fraction.zero,
  length: Fraction = fraction.one,
  enough: Int = 1000,
) -> Heard {
  var hits = List<Fraction>()
  ending = Ending.ends_at(rhythm.play(start, length, hit => {
    hits.push(hit)
    if hits.size == enough { fail Stopped {} }
  })) catch failure {
    match failure {
      fraction.Error(error) => Ending.failed(error)
      TooDeep(_) => :too_deep
      Stopped(_) => :stopped
    }
  }

  Heard { hits, ending }
}

pub fn expect_heard(heard: Heard, hits: Str, ending: Ending) {
  expect "{heard.hits}" == hits
  expect heard.ending == ending
}
