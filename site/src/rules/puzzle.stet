// The closing puzzle: which sender's settings explain what a console shows?
import ./agreement
import ./capture { Capture }
import ./frame { BitNumber, Flags, Parity, Received, bit_of, bytes_of }
import ./receiver
import ./sender { Transmission }
import ./settings { Baud, Settings }

part proofs/puzzle

const offered_speeds: List<Baud> = [2400, 4800, 9600, 19_200, 38_400]

pub const offered: List<Settings> =
  offered_speeds.flat_map(baud => Parity.all.map(parity => Settings { baud, parity }))

// It doesn't keep the settings that made it, so it has no way to favor them over others that fit.
pub type Puzzle {
  pub readonly bytes: List<u8>,
  pub readonly console: Settings,
  pub readonly shown: List<Received>,
}

pub fn Puzzle.new(bytes: List<u8>, culprit: Settings, console: Settings) -> Puzzle {
  claim result.bytes == bytes and result.console == console
  claim every flags: Flags { result.accepts(culprit, flags) }

  shown = Capture(Transmission { bytes, settings: culprit }, console).output()
  Puzzle { bytes, console, shown }
}

// What would happen if the sender had these settings.
pub fn Puzzle.attempt(self, guess: Settings) -> Capture {
  Capture(Transmission { bytes: @bytes, settings: guess }, @console)
}

pub spec fn have_same_bytes(one: [Received], other: [Received]) -> Bool {
  one.size == other.size and every i, received in one { received.byte == other[i].byte }
}

// Whether the reader has no way to tell two outputs apart.
pub fn look_alike(one: [Received], other: [Received], flags: Flags) -> Bool {
  claim result == if flags == :shown { one == other } else { have_same_bytes(one, other) }

  one.map(received => received.as_seen(flags)) == other.map(received => received.as_seen(flags))
}

// A guess is never refused over a flag that can't be seen.
pub fn Puzzle.accepts(self, guess: Settings, flags: Flags) -> Bool {
  spec wire = Transmission { bytes: @bytes, settings: guess }.wire()
  spec output = receiver.output_of(receiver.listen(wire, @console))
  claim result == if flags == :shown { output == @shown } else { have_same_bytes(output, @shown) }

  look_alike(@attempt(guess).output(), @shown, flags)
}

pub fn Puzzle.answers(self, flags: Flags) -> List<Settings> {
  claim every guess in offered { result.has(guess) == @accepts(guess, flags) }

  // Nobody is left hunting for an answer that isn't on offer.
  claim every answer in result { offered.has(answer) }

  offered.filter(guess => @accepts(guess, flags))
}

pub fn Puzzle.answers_left(self, guesses: [Settings], flags: Flags) -> Int {
  @answers(flags).count(answer => not guesses.has(answer))
}

// Something is printed, and it isn't the bytes that were sent. Flags alone don't count.
pub spec fn is_garbled(puzzle: Puzzle) -> Bool {
  puzzle.shown.size > 0
    and (puzzle.shown.size != puzzle.bytes.size
      or any i, received in puzzle.shown { received.byte != puzzle.bytes[i] })
}

// Two of them can be told apart with no help from their flags.
pub spec fn two_differ(puzzles: [Puzzle]) -> Bool {
  any one in puzzles {
    any other in puzzles { not have_same_bytes(one.shown, other.shown) }
  }
}

// The different puzzles in which these bytes come out wrong, and something is printed.
pub fn all_for(bytes: List<u8>, console: Settings) -> List<Puzzle> {
  claim every made in result {
    made.bytes == bytes and made.console == console and is_garbled(made)
  }

  claim every later in 0..result.size {
    every earlier in 0..later { result[earlier].shown != result[later].shown }
  }

  // Each can be solved with the buttons that there are.
  claim every made in result {
    any guess in offered { made.accepts(guess, :shown) and made.accepts(guess, :hidden) }
  }

  // So there is always another to deal, even with the flags hidden.
  claim if bytes.size > 0 and console == Settings {} { result.size >= 2 and two_differ(result) }

  var puzzles = List<Puzzle>()
  for culprit in offered {
    made = Puzzle(bytes, culprit, console)
    is_wrong = bytes_of(made.shown) != bytes
    if is_wrong and not made.shown.is_empty() and not puzzles.has(made) { puzzles.push(made) }
  }

  proof two_senders_garble_any_message(puzzles, bytes, console)
  puzzles
}
