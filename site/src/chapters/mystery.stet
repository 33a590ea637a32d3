import widgets/tabs
import ./cases { Case }
import ../message
import ../parts/byte_row { ByteRow }
import ../parts/panel { Panel }
import ../rules/frame { Flags }
import ../rules/puzzle { Puzzle, offered }
import ../rules/settings { Settings }
import ../scope/replay { Replay }

pub view Mystery() {
  <div class="prose">
    <h2>"Who sent this?"</h2>
    <p>
      "Garbage isn’t random, so it’s evidence. In each case below, you know what the board meant to say "
      "and how the console is set. The wire is clean. Which settings could the board be using?"
    </p>
    <p>
      "There may be more than one answer. The console only glances at the wire, and two different "
      "signals can look the same at every glance."
    </p>
  </div>
  <CaseFile/>
}

view CaseFile() {
  var case = Case.too_many
  var deal = Random.below(offered.size)
  var hides_flags = false

  // The guesses that have been made at each puzzle, with the latest last.
  var guesses = Map<Puzzle, List<Settings>>()

  live flags: Flags = if @hides_flags { :hidden } else { :shown }
  live own_bytes: List<u8> = if message.bytes.is_empty() { [message.letter] } else { message.bytes }
  live puzzles = Case.all.map(one => cases.puzzle_for(one, @own_bytes, @deal))
  live solved =
    @puzzles.map(one => @guesses.get(one) is some(made) and one.answers_left(made, @flags) == 0)
  live open = @puzzles[Int(@case)]

  <Panel id="mystery">
    <div class="flag-switch">
      <label>
        <input
          type="checkbox"
          role="switch"
          aria-describedby="why-hide"
          checked={edit @hides_flags}
        />
        "Hide the flags"
      </label>
      <span id="why-hide">"Most real terminals do."</span>
    </div>
    <tabs.Tabs
      id="cases"
      class="cases"
      aria-label="Cases"
      items={Case.all}
      selected={@case}
      on.select={@case = value}
    >
      view label(one) {
        {one.title}
        if @solved[Int(one)] { <span class="tick">" ✓"</span> }
      }
    </tabs.Tabs>
    <tabs.Panel id="cases" class="case">
      <Inquiry
        key={@case}
        open={@open}
        flags={@flags}
        guesses={@guesses.get(@open) else []}
        on.guess={@guesses.get_or_insert(@open, []).push(value)}
      >
        <details><summary>"Hint"</summary>{cases.hint(@case, @flags)}</details>
        if @case == :yours {
          <button
            type="button"
            class="plain key"
            on.click={@deal = cases.next_deal(@own_bytes, @deal, @flags)}
          >
            "Garble it another way"
          </button>
        } else if @solved[Int(@case)] {
          <button type="button" class="plain key" on.click={@case = Case.all[Int(@case) + 1]}>
            "Next case"
          </button>
        }
      </Inquiry>
    </tabs.Panel>
    view caption() {
      "Each guess is really sent and sampled. It fits if it gives the same bytes, "
      if @hides_flags { "whatever its flags would be." } else { "with the same flags." }
    }
  </Panel>
}

view Inquiry(
  open: Puzzle,
  flags: Flags,
  guesses: [Settings],
  children: view(),
  on.guess: Settings,
) {
  live answers = open.answers(flags)
  live attempt = guesses.last().map(guess => open.attempt(guess))

  <p class="brief">
    "The board sends "<b class="meant">{open.bytes.utf8_lossy()}</b>" and a console set to "
    <b>{open.console.label()}</b>" shows:"
  </p>
  <div class="comparison">
    <ByteRow id="evidence" output={open.shown} expected={open.shown} flags={flags}/>
    <span class="caption">"With your guess, it would show"</span>
    <ByteRow id="attempt" output={@attempt?.output() else []} expected={open.shown} flags={flags}>
      if @attempt is none { "Pick the sender’s settings below." } else { "Nothing at all." }
    </ByteRow>
  </div>
  <div class="offered" role="group" aria-label="The sender’s settings">
    for guess in offered key guess.label() {
      (is_tried, fits) = (guesses.has(guess), @answers.has(guess))
      <button
        type="button"
        class="plain key"
        class.tried={is_tried}
        class.fits={is_tried and fits}
        class.latest={guesses.last() == guess}
        on.click={on.guess(guess)}
      >
        {guess.label()}
        if is_tried {
          {if fits { " ✓" } else { " ✗" }}
        }
      </button>
    }
  </div>
  <p class="commentary" role="status">{ruling(open, guesses, flags)}</p>
  <div class="help">children()</div>
  if @attempt is some(capture) {
    <Replay
      capture={capture}
      flags={flags}
      label="The signal for your guess, and where it is sampled"
    />
  }
}

fn ruling(open: Puzzle, guesses: [Settings], flags: Flags) -> Text {
  guess = guesses.last() else return "Which of these could the sender be using?"
  if not open.accepts(guess, flags) { return "{guess.label()} doesn’t fit. Compare the two rows." }

  fits = "{guess.label()} fits."
  match (open.answers(flags).size, open.answers_left(guesses, flags)) {
    (1, _) => "{fits} It’s the only one of these that does."
    (total, 0) => "{fits} You’ve found the {total} that do, and this output can’t tell them apart."
    (_, 1) => "{fits} So does one more. Can you find it?"
    (_, left) => "{fits} So do {left} more. Can you find them?"
  }
}
