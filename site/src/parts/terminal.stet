import ../rules/capture { Capture }
import ../wording

// The console's window, with a sentence on how the message fared.
pub view Terminal(capture: Capture) {
  <div class="terminal">
    <span class="caption">"The console prints"</span>
    <div class="glass"><Printout capture={capture}/></div>
    <p class="verdict" role="status">{wording.verdict(capture)}</p>
  </div>
}

pub view Printout(capture: Capture) {
  <samp>
    for index, printed in capture.printout() key index {
      <span class.wrong={printed.is_wrong} class.flagged={printed.is_flagged}>{printed.text}</span>
    }
  </samp>
}
