import ./findings { Exhibit, Scores, Verdict }
import ../parts/choice { Choice }
import ../parts/draft_field { Draft, DraftField }
import ../parts/panel { Panel }
import ../rules/characters { spell_out }
import ../rules/diagnosis { Diagnosis, Symptom, speeds }
import ../rules/frame { Parity }
import ../rules/hex_dump { Refusal, most_bytes }
import ../rules/settings { Settings }

table Ending | label: Str | text: Str {
  off        | "None"     | ""
  lf         | "LF"       | "\n"
  cr_lf      | "CR LF"    | "\r\n"
}

// What she has entered is either enough to go on, or else these sentences say what's needed.
type Intake = ready(Symptom) | lacking(Text)

pub view OwnGarbage() {
  <div class="prose">
    <h2 id="your-own-garbage">"Your own garbage"</h2>
    <p>
      "Now for the board on your bench. Switch your terminal to hex, and copy one whole message, such "
      "as the line that the board prints when you press reset. Paste the bytes here, with what the "
      "board should have said and how your console is set."
    </p>
    <p>
      "It opens on the commonest mismatch of all: a board at 115200 and a console at 9600. Fifteen "
      "bytes go out, and two come in."
    </p>
  </div>
  <Clinic/>
}

view Clinic() {
  var draft = Draft { text: "Hello, world!" }
  var ending = Ending.cr_lf
  var console = Settings {}
  var dump = "1C FC"

  // Every edit clears this, and the best candidate is then the pick.
  var picked: Settings? = none

  live intake = take_in("{@draft.text}{@ending.text}", @console, @dump)
  live found: Diagnosis? = if @intake is :ready(symptom) { Diagnosis(symptom) } else { none }
  live pick =
    @found.map(one => if @picked is some(picked) { one.score_of(picked) } else { one.best() })

  <Panel id="own">
    <div class="clinic">
      <div class="entries" on.input={@picked = none}>
        <DraftField id="own-message" label="What the board should say" draft={edit @draft}/>
        <div class="for-sender">
          <Choice
            title="Line ending"
            options={Ending.all}
            chosen={@ending}
            on.choose={(@ending, @picked) = (value, none)}
          >
            view label(option) { {option.label} }
          </Choice>
        </div>
        <div class="speeds for-receiver">
          <Choice
            title="Your console’s speed"
            options={speeds}
            chosen={@console.baud}
            on.choose={(@console.baud, @picked) = (value, none)}
          >
            view label(baud) { "{baud}" }
          </Choice>
        </div>
        <div class="for-receiver">
          <Choice
            title="Your console’s parity"
            options={Parity.all}
            chosen={@console.parity}
            on.choose={(@console.parity, @picked) = (value, none)}
          >
            view label(parity) { {parity.label} }
          </Choice>
        </div>
        <label>
          <span class="caption">"The bytes that you got, in hex"</span>
          <textarea
            value={edit @dump}
            autocomplete="off"
            autocapitalize="off"
            spellcheck="false"
          ></textarea>
        </label>
      </div>
      <div class="answer" role="status">
        if @intake is :lacking(needs) { <p class="commentary">{needs}</p> }
        if @found is some(found) { <Verdict found={found}/> }
      </div>
      if @found is some(found) and @pick is some(pick) {
        <Scores found={found} picked={pick.candidate} on.pick={@picked = value}/>
      }
    </div>
    if @found is some(found) and @pick is some(pick) { <Exhibit found={found} score={pick}/> }
    view caption() {
      <strong>"Pick a score to see the evidence for it."</strong>
      " A tick marks a suspect. "
      "Each setting is really sent and sampled: on time, 1% slow and 1% fast. Its score is the fewest "
      "bytes to add, drop or change to turn its output into yours, on the best of those three clocks. "
      "On the signal, red still means that something went astray from what the board sent."
    }
  </Panel>
}

fn take_in(meant: Str, console: Settings, dump: Str) -> Intake {
  var needs = List<Text>()
  if meant.is_empty() {
    needs.push("Type what the board should say, or choose a line ending.")
  }

  got = hex_dump.bytes_in(dump) catch refusal {
    return :lacking((needs + [explain(refusal)]).join(" "))
  }

  if got.is_empty() {
    needs.push("Paste the bytes that you got, in hex, such as 1C FC.")
  }

  if not needs.is_empty() { return :lacking(needs.join(" ")) }
  :ready(Symptom { meant: meant.bytes, console, got })
}

fn explain(refusal: Refusal) -> Text {
  match refusal {
    :not_hex(item) => {
      // An invisible character may be the very thing that's wrong, so it goes by its number.
      quoted = spell_out(item)
      "“{quoted}” isn’t hex bytes. Each item needs whole pairs of hex digits, such as 1C, 1cfc or 0x1C."
    }
    :too_many(count) =>
      "That’s {count} bytes, and the limit is {most_bytes}. Copy just one message."
  }
}
