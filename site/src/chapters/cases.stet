// The cases of the closing puzzle.
import ../rules/frame { Flags }
import ../rules/puzzle { Puzzle }
import ../rules/settings { Settings }

pub table Case | title: Str {
  too_many     | "Too many"
  too_few      | "Too few"
  flagged      | "Only flags"
  good_start   | "Good start"
  crumbs       | "Crumbs"
  repeats      | "Repeats"
  yours        | "Yours"
}

pub table hint(case: Case, flags: Flags) -> Str {
  :too_many   | _       => "There are about twice as many characters as were sent, so the message took about twice as long as the console expected."
  :too_few    | _       => "The whole message was over in the time that the console needs for three characters."
  :flagged    | :shown  => "The speed must be right. A parity bit sits where the console expects a stop bit, and is flagged when it’s a 0. The letter “p” has three ones."
  :flagged    | :hidden => "The speed must be right. Only the flags could tell one parity from another here, and they’re hidden."
  :good_start | _       => "The first letter is right, so the speed is too. After that, the console keeps missing start bits, as if it were waiting for a bit that nobody sends."
  :crumbs     | _       => "Five letters went by in less than two of the console’s frames. It never looks at most of their bits."
  :repeats    | _       => "Hex 78 is 01111000. The console is reading each bit four times over."
  :yours      | _       => "More characters than bytes means a slower sender, and far fewer means a faster one."
}

// `deal` picks one of the puzzles that can be made from the reader's own bytes.
pub fn puzzle_for(case: Case, own_bytes: List<u8>, deal: Int) -> Puzzle {
  require case != :yours or (own_bytes.size > 0 and deal >= 0)
  claim if case == :yours { result.bytes == own_bytes and puzzle.is_garbled(result) }

  // No case has a culprit that isn't on offer.
  claim any guess in puzzle.offered {
    result.accepts(guess, :shown) and result.accepts(guess, :hidden)
  }

  usual = Settings {}
  match case {
    :too_many => Puzzle("login:".bytes, Settings { baud: 4800 }, usual)
    :too_few => Puzzle("ready".bytes, Settings { baud: 19_200 }, usual)
    :flagged => Puzzle("panic".bytes, Settings { parity: :odd }, usual)
    :good_start => Puzzle("booting".bytes, usual, Settings { parity: :even })
    :crumbs => Puzzle("ERROR".bytes, Settings { baud: 38_400, parity: :even }, usual)
    :repeats => Puzzle("QR".bytes, Settings { baud: 2400 }, usual)
    :yours => {
      puzzles = puzzle.all_for(own_bytes, usual)
      puzzles[deal % puzzles.size]
    }
  }
}

// A random deal that looks different from this one. Two puzzles can differ in just their flags.
pub fn next_deal(own_bytes: List<u8>, deal: Int, flags: Flags) -> Int {
  require own_bytes.size > 0 and deal >= 0
  spec before = puzzle_for(:yours, own_bytes, deal).shown
  claim result >= 0
  claim puzzle_for(:yours, own_bytes, result).shown != before
  claim if flags == :hidden {
    not puzzle.have_same_bytes(puzzle_for(:yours, own_bytes, result).shown, before)
  }

  puzzles = puzzle.all_for(own_bytes, Settings {})
  shown = puzzles[deal % puzzles.size].shown
  others = List
    .filled_by(puzzles.size, index => index)
    .filter(other => not puzzle.look_alike(puzzles[other].shown, shown, flags))

  // There is always one to pick, even with the flags hidden.
  prove others.size > 0
  others[Random.below(others.size)]
}
