// Which settings explain the bytes that the reader got from her own board?
import ./capture { Capture }
import ./edits { Column }
import ./frame { Parity, bytes_of }
import ./receiver
import ./sender { Transmission }
import ./settings { Baud, Settings }

pub const speeds: List<Baud> = [1200, 2400, 4800, 9600, 19_200, 38_400, 57_600, 115_200]

// Settings that her board might have. Baud has room for these speeds on a clock that's 1% off.
pub type Candidate = Settings where 1200 <= it.baud <= 115_200

pub const candidates: List<Candidate> =
  speeds.flat_map(baud => Parity.all.map(parity => Settings { baud, parity }))

// How the board's clock runs. A tie goes to the first of these.
pub table Pace | label: Str | percent: Int {
  on_time      | "on time"  | 100
  slow         | "1% slow"  | 99
  fast         | "1% fast"  | 101
}

// What the board should have sent, and what her console made of it.
pub data Symptom { meant: List<u8>, console: Settings, got: List<u8> }

pub data Score { candidate: Candidate, pace: Pace, edits: Int }

pub type Diagnosis { pub readonly symptom: Symptom, pub readonly scores: List<Score> }
  claim @scores.map(score => score.candidate) == candidates
  claim every score in @scores { is_true_score(@symptom, score) }

// What a score rests on: the signal and its samples, and their bytes lined up with hers.
pub data Evidence { capture: Capture, columns: List<Column> }

// With a speed comes the parity that she should change to, if any. Where the suspects have several,
// that's a guess.
pub type Advice = set_speed(Baud, Parity?) | keep_speed(Parity?) | capture_again | look_elsewhere

// The board, with no glitch on its wire.
pub spec fn board(symptom: Symptom, candidate: Candidate, pace: Pace) -> Transmission {
  baud = match pace {
    :on_time => candidate.baud
    :slow => candidate.baud * 99 / 100
    :fast => candidate.baud * 101 / 100
  }

  Transmission { bytes: symptom.meant, settings: Settings { baud, parity: candidate.parity } }
}

// The bytes that her console samples from that board's wire. Her terminal hides the flags.
pub spec fn sampled_bytes(symptom: Symptom, candidate: Candidate, pace: Pace) -> [u8] {
  bytes_of(receiver.output_of(symptom.attempt(candidate, pace).readings))
}

pub spec fn edits_at(symptom: Symptom, candidate: Candidate, pace: Pace) -> Int {
  edits.fewest(sampled_bytes(symptom, candidate, pace), symptom.got, 0, 0)
}

pub spec fn gives_her_bytes(symptom: Symptom, candidate: Candidate) -> Bool {
  any pace: Pace { sampled_bytes(symptom, candidate, pace) == symptom.got }
}

// A score is that of its own clock. No clock does better, and no earlier one does as well.
pub spec fn is_true_score(symptom: Symptom, score: Score) -> Bool {
  score.edits == edits_at(symptom, score.candidate, score.pace)
    and (every pace: Pace { score.edits <= edits_at(symptom, score.candidate, pace) })
    and (score.pace == :on_time or score.edits < edits_at(symptom, score.candidate, :on_time))
    and (score.pace != :fast or score.edits < edits_at(symptom, score.candidate, :slow))
    and (score.edits == 0) == gives_her_bytes(symptom, score.candidate)
}

fn Symptom.attempt(self, candidate: Candidate, pace: Pace) -> Capture {
  claim identical(result.sent, board(self, candidate, pace)) and result.listening == @console
  claim result.wire == board(self, candidate, pace).wire()
  claim identical(result.readings, receiver.listen(board(self, candidate, pace).wire(), @console))

  settings = Settings { ..candidate, baud: candidate.baud * pace.percent / 100 }
  Capture(Transmission { bytes: @meant, settings }, @console)
}

fn Symptom.score_at(self, candidate: Candidate, pace: Pace) -> Score {
  claim result.candidate == candidate and result.pace == pace
  claim result.edits == edits_at(self, candidate, pace)
  claim (result.edits == 0) == (sampled_bytes(self, candidate, pace) == @got)

  Score { candidate, pace, edits: edits.count(bytes_of(@attempt(candidate, pace).output()), @got) }
}

fn Symptom.score(self, candidate: Candidate) -> Score {
  claim result.candidate == candidate and is_true_score(self, result)

  lowest(Pace.all.map(pace => @score_at(candidate, pace)))
}

// A tie goes to the first.
fn lowest(scores: [Score]) -> Score {
  scores.min_by(score => score.edits) else panic("there are no scores")
}

pub fn Diagnosis.new(symptom: Symptom) -> Diagnosis {
  claim result.symptom == symptom

  Diagnosis { symptom, scores: candidates.map(candidate => symptom.score(candidate)) }
}

pub fn Diagnosis.best(self) -> Score {
  claim every score in @scores { result.edits <= score.edits }
  claim @scores.first_where(score => score.edits == result.edits) == result

  lowest(@scores)
}

pub fn Diagnosis.score_of(self, candidate: Settings) -> Score {
  claim result.candidate == candidate and @scores.has(result)

  @scores.first_where(score => score.candidate == candidate) else panic("it isn't a candidate")
}

pub spec fn is_suspect(found: Diagnosis, score: Score) -> Bool {
  2 * score.edits <= found.symptom.got.size
    and every other in found.scores { score.edits <= other.edits }
}

pub fn Diagnosis.suspects(self) -> List<Settings> {
  claim result == @scores.filter(score => is_suspect(self, score)).map(score => score.candidate)

  // A board that could have sent her bytes is never cleared, and no other is said to fit exactly.
  claim every candidate in candidates {
    (@best().edits == 0 and result.has(candidate)) == gives_her_bytes(@symptom, candidate)
  }

  fewest = @best().edits
  if fewest > @symptom.got.size / 2 { return [] }
  @scores.filter(score => score.edits == fewest).map(score => score.candidate)
}

pub fn Diagnosis.advice(self) -> Advice {
  spec named = @suspects()
  spec own = @symptom.console
  claim match result {
    :set_speed(baud, _) => named.size > 0
      and baud != own.baud
      and every one in named { one.baud == baud }
    :keep_speed(_) => named.size > 0 and every one in named { one.baud == own.baud }
    :capture_again => any one in named {
      any other in named { one.baud != other.baud }
    }
    :look_elsewhere => named.size == 0
  }

  // She's given a parity just when no suspect has hers, and it's the first suspect's.
  claim if result is :set_speed(_, parity) | :keep_speed(parity) {
    if (every one in named { one.parity != own.parity }) {
      parity == named[0].parity
    } else {
      parity is none
    }
  }

  // If she does all that she's told, her console ends up set as one of the suspects is.
  claim match result {
    :set_speed(baud, parity) => named.has(Settings { baud, parity: parity else own.parity })
    :keep_speed(parity) => named.has(Settings { ..own, parity: parity else own.parity })
    :capture_again | :look_elsewhere => true
  }

  (suspects, console) = (@suspects(), @symptom.console)
  first = suspects.first() else return :look_elsewhere
  if suspects.any(suspect => suspect.baud != first.baud) { return :capture_again }

  may_keep_parity = suspects.any(suspect => suspect.parity == console.parity)
  parity: Parity? = if may_keep_parity { none } else { first.parity }
  if first.baud == console.baud { :keep_speed(parity) } else { :set_speed(first.baud, parity) }
}

pub fn Diagnosis.evidence(self, score: Score) -> Evidence {
  require @scores.has(score)
  spec sent = board(@symptom, score.candidate, score.pace)
  spec sampled = bytes_of(receiver.output_of(result.capture.readings))

  // What is drawn is that board's wire and her console's samples, and the score comes from those.
  claim result.capture.sent == sent and result.capture.wire == sent.wire()
  claim result.capture.listening == @symptom.console
  claim score.edits == edits.fewest(sampled, @symptom.got, 0, 0)

  // The rows are its output and her bytes, and they differ in as many places as the score says.
  claim edits.lines_up(result.columns, sampled, @symptom.got)
  claim result.columns.count(column => column.is_edit()) == score.edits

  heard = @symptom.attempt(score.candidate, score.pace)
  Evidence { columns: edits.line_up(bytes_of(heard.output()), @symptom.got), capture: heard }
}
