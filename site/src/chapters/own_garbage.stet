import ./entries { Entries, Form }
import ./findings { Findings }
import ../parts/panel { Panel }
import ../rules/settings { Settings }

pub view OwnGarbage() {
  <div class="prose">
    <h2 id="your-own-garbage">"Your own garbage"</h2>
    <p>
      "Now for the board on your bench. Switch your terminal to hex, and copy one whole message, such "
      "as the line that the board prints when you press reset. Paste the bytes here, with what the "
      "board should have said and how your console is set."
    </p>
    <p>
      "It opens on the commonest mismatch of all: a board at 115200 and a console at 9600. Fifteen "
      "bytes go out, and two come in."
    </p>
  </div>
  <Clinic/>
}

view Clinic() {
  var entered = Entries {}

  // With none, the best candidate is the pick.
  var picked: Settings? = none

  // Diagnosing is slow. With these as two steps, an edit that leaves the intake as it was skips it.
  live intake = @entered.intake()
  live outcome = @intake.outcome()

  <Panel id="own">
    <div class="clinic">
      <Form entries={@entered} on.revise={(@entered, @picked) = (value, none)}/>
      <Findings outcome={@outcome} picked={@picked} on.pick={@picked = value}/>
    </div>
    view caption() {
      <strong>"Pick a score to see the evidence for it."</strong>
      " A tick marks a suspect. "
      "Each setting is really sent and sampled: on time, 1% slow and 1% fast. Its score is the fewest "
      "bytes to add, drop or change to turn its output into yours, on the best of those three clocks. "
      "On the signal, red still means that something went astray from what the board sent."
    }
  </Panel>
}
