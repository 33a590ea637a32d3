// Which settings explain the bytes that the reader got from her own board?
import ./capture { Capture }
import ./edits { Column }
import ./frame { Parity }
import ./sender { Transmission }
import ./settings { Baud, Settings }

pub const speeds: List<Baud> = [1200, 2400, 4800, 9600, 19_200, 38_400, 57_600, 115_200]

pub const candidates: List<Settings> =
  speeds.flat_map(baud => Parity.all.map(parity => Settings { baud, parity }))

// How the board's clock runs. A tie goes to the first of these.
pub table Pace | label: Str | percent: Int {
  on_time      | "on time"  | 100
  slow         | "1% slow"  | 99
  fast         | "1% fast"  | 101
}

// What the board should have sent, and what her console made of it.
pub data Symptom { meant: List<u8>, console: Settings, got: List<u8> }

pub data Score { candidate: Settings, pace: Pace, edits: Int }

pub type Diagnosis { pub readonly symptom: Symptom, pub readonly scores: List<Score> }

// What a score rests on: the signal and its samples, and their bytes lined up with hers.
pub data Evidence { capture: Capture, columns: List<Column> }

pub type Advice = set_speed(Baud) | keep_speed | capture_again | look_elsewhere

fn Symptom.attempt(self, candidate: Settings, pace: Pace) -> Capture {
  settings = Settings { ..candidate, baud: candidate.baud * pace.percent / 100 }
  Capture(Transmission { bytes: @meant, settings }, @console)
}

// Her terminal hides the flags.
fn bytes_of(heard: Capture) -> List<u8> { heard.output().map(received => received.byte) }

fn Symptom.score_at(self, candidate: Settings, pace: Pace) -> Score {
  Score { candidate, pace, edits: edits.count(bytes_of(@attempt(candidate, pace)), @got) }
}

fn Symptom.score(self, candidate: Settings) -> Score {
  lowest(Pace.all.map(pace => @score_at(candidate, pace)))
}

// A tie goes to the first.
fn lowest(scores: [Score]) -> Score {
  scores.min_by(score => score.edits) else panic("there are no scores")
}

pub fn Diagnosis.new(symptom: Symptom) -> Diagnosis {
  Diagnosis { symptom, scores: candidates.map(candidate => symptom.score(candidate)) }
}

pub fn Diagnosis.best(self) -> Score { lowest(@scores) }

pub fn Diagnosis.score_of(self, candidate: Settings) -> Score {
  @scores.first_where(score => score.candidate == candidate) else panic("it isn't a candidate")
}

pub fn Diagnosis.suspects(self) -> List<Settings> {
  fewest = @best().edits
  if fewest > @symptom.got.size / 2 { return [] }
  @scores.filter(score => score.edits == fewest).map(score => score.candidate)
}

pub fn Diagnosis.advice(self) -> Advice {
  suspects = @suspects()
  first = suspects.first() else return :look_elsewhere
  if suspects.any(suspect => suspect.baud != first.baud) { return :capture_again }
  if first.baud == @symptom.console.baud { :keep_speed } else { :set_speed(first.baud) }
}

pub fn Diagnosis.evidence(self, score: Score) -> Evidence {
  heard = @symptom.attempt(score.candidate, score.pace)
  Evidence { columns: edits.line_up(bytes_of(heard), @symptom.got), capture: heard }
}
