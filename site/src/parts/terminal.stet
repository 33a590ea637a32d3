import ../rules/capture { Capture }

// The console's window, with a sentence on how the message fared.
pub view Terminal(capture: Capture, until: Int? = none) {
  <div class="terminal">
    <span class="caption">"The console prints"</span>
    <div class="glass"><Printout capture={capture} until={until}/></div>
    <p class="tally" role="status">
      if until is none { {tally(capture)} } else { "Listening…" }
    </p>
  </div>
}

fn tally(capture: Capture) -> Text {
  sent = capture.sent.bytes.size
  output = capture.output()
  flagged = output.count(received => received.is_flagged())
  outcome = if not capture.has_same_bytes() {
    "{sent.with_noun("byte", "bytes")} sent, {output.size} received, {capture.intact_count()} intact."
  } else if sent == 0 {
    "Nothing is sent, so the wire idles."
  } else {
    "Every byte arrived intact."
  }

  if flagged == 0 { outcome } else { "{outcome} The receiver flagged {flagged}." }
}

pub view Printout(capture: Capture, until: Int? = none) {
  <samp>
    for index, printed in capture.printout(until: until) key index {
      <span class.wrong={printed.is_wrong} class.flagged={printed.is_flagged}>{printed.text}</span>
    }
  </samp>
}
