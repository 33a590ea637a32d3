import ../rules/capture { Capture }
import ../wording

// The console's window, with a sentence on how the message fared.
pub view Terminal(capture: Capture, until: Int? = none) {
  <div class="terminal">
    <span class="caption">"The console prints"</span>
    <div class="glass"><Printout capture={capture} until={until}/></div>
    <p class="verdict" role="status">
      if until is none { {wording.verdict(capture)} } else { "Listening…" }
    </p>
  </div>
}

pub view Printout(capture: Capture, until: Int? = none) {
  <samp>
    for index, printed in capture.printout(until: until) key index {
      <span class.wrong={printed.is_wrong} class.flagged={printed.is_flagged}>{printed.text}</span>
    }
  </samp>
}
