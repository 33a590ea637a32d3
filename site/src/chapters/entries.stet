// What she enters in "Your own garbage", and whether that's enough to go on.
import ../parts/choice { Choice }
import ../parts/draft_field { Draft, DraftField }
import ../rules/characters { spell_out }
import ../rules/diagnosis { Diagnosis, Symptom, speeds }
import ../rules/frame { Parity }
import ../rules/hex_dump { Refusal, most_bytes }
import ../rules/settings { Settings }

pub table Ending | label: Str | text: Str {
  off            | "None"     | ""
  lf             | "LF"       | "\n"
  cr_lf          | "CR LF"    | "\r\n"
}

pub data Entries {
  text: Text = "Hello, world!",
  ending: Ending = :cr_lf,
  console: Settings = Settings {},
  dump: Text = "1C FC",
}

// A control has no way to change the entries but `on.revise`, so the caller hears of every edit.
pub view Form(entries: Entries, on.revise: Entries) {
  var draft = Draft { text: entries.text }

  <div class="entries">
    <DraftField
      id="own-message"
      label="What the board should say"
      draft={edit @draft}
      on.revise={on.revise(Entries { ..entries, text: value })}
    />
    <div class="for-sender">
      <Choice
        title="Line ending"
        options={Ending.all}
        chosen={entries.ending}
        on.choose={on.revise(Entries { ..entries, ending: value })}
      >
        view label(option) { {option.label} }
      </Choice>
    </div>
    <ConsoleChoices
      console={entries.console}
      on.choose={on.revise(Entries { ..entries, console: value })}
    />
    <label>
      <span class="caption">"The bytes that you got, in hex"</span>
      <textarea
        value={entries.dump}
        autocomplete="off"
        autocapitalize="off"
        spellcheck="false"
        on.input={on.revise(Entries { ..entries, dump: value })}
      ></textarea>
    </label>
  </div>
}

view ConsoleChoices(console: Settings, on.choose: Settings) {
  <div class="speeds for-receiver">
    <Choice
      title="Your console’s speed"
      options={speeds}
      chosen={console.baud}
      on.choose={on.choose(Settings { ..console, baud: value })}
    >
      view label(baud) { "{baud}" }
    </Choice>
  </div>
  <div class="for-receiver">
    <Choice
      title="Your console’s parity"
      options={Parity.all}
      chosen={console.parity}
      on.choose={on.choose(Settings { ..console, parity: value })}
    >
      view label(parity) { {parity.label} }
    </Choice>
  </div>
}

// What the entries come to, however her hex is spelled.
pub type Intake { meant: Text, console: Settings, got: List<u8> = [], refusal: Refusal? = none }

// Either there are results, or else these sentences say what's needed.
pub type Outcome = diagnosed(Diagnosis) | lacking(Text)

pub fn Entries.intake(self) -> Intake {
  (meant, console) = ("{@text}{@ending.text}", @console)
  got = hex_dump.bytes_in(@dump) catch refusal { return Intake { meant, console, refusal } }
  Intake { meant, console, got }
}

pub fn Intake.outcome(self) -> Outcome {
  var needs = List<Text>()
  if @meant.is_empty() {
    needs.push("Type what the board should say, or choose a line ending.")
  }

  if @refusal is some(refusal) {
    needs.push(explain(refusal))
  } else if @got.is_empty() {
    needs.push("Paste the bytes that you got, in hex, such as 1C FC.")
  }

  if not needs.is_empty() { return :lacking(needs.join(" ")) }
  :diagnosed(Diagnosis(Symptom { meant: @meant.bytes, console: @console, got: @got }))
}

fn explain(refusal: Refusal) -> Text {
  match refusal {
    :not_hex(item) => {
      // An invisible character may be the very thing that's wrong, so it goes by its number.
      quoted = spell_out(item)
      "“{quoted}” isn’t hex bytes. Each item needs whole pairs of hex digits, such as 1C, 1cfc or 0x1C."
    }
    :too_many(count) =>
      "That’s {count} bytes, and the limit is {most_bytes}. Copy just one message."
  }
}
