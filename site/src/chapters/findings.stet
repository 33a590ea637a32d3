// What "Your own garbage" says about her bytes.
import fields
import icons { Icon }
import extra/data_table
import ./entries { Outcome }
import ../parts/byte_row { LinedUpRow }
import ../rules/diagnosis { Diagnosis, Score, speeds }
import ../rules/frame { Parity }
import ../rules/settings { Settings }
import ../scope/replay { LongReplay }

// The answer's element stays on the page whatever it says, so that a screen reader hears it change.
pub view Findings(outcome: Outcome, picked: Settings?, on.pick: Settings) {
  <div class="answer" role="status">
    match outcome {
      :lacking(needs) => <p class="commentary">{needs}</p>
      :diagnosed(found) => <Verdict found={found}/>
    }
  </div>
  if outcome is :diagnosed(found) {
    pick = if picked is some(candidate) { found.score_of(candidate) } else { found.best() }
    <Scores found={found} picked={pick.candidate} on.pick={on.pick(value)}/>
    <div class="exhibit"><Exhibit found={found} score={pick}/></div>
  }
}

view Verdict(found: Diagnosis) {
  <p class="commentary">{verdict_on(found)}</p>
  if not found.suspects().is_empty() {
    <p class="caveat">
      "This may be a guess. Only these 24 settings were tried, all with 8 data bits. If you still get "
      "garbage, capture one whole message again, and enter it with your console’s new settings."
    </p>
  }
}

fn verdict_on(found: Diagnosis) -> Text {
  advice = match found.advice() {
    :set_speed(baud, parity) => "Set your console to {baud}.{parity_sentence(parity)}"
    :keep_speed(parity) => "Your console’s speed is right.{parity_sentence(parity)}"
    :capture_again => "These bytes can’t tell them apart, so capture again at one of those speeds."
    :look_elsewhere => return "No setting explains it. The cause may be noise, a different text or a partial capture."
  }

  names = found.suspects().map(suspect => suspect.label())
  (others, last) = (names[..names.size - 1].join(", "), names[names.size - 1])
  finding = match (found.best().edits, names.size) {
    (0, 1) => "{last} fits exactly."
    (0, _) => "{others} and {last} fit exactly."
    (edits, 1) => "{last} is the nearest, by {edits.with_noun("byte", "bytes")}."
    (edits, _) => "{others} and {last} are the nearest, by {edits.with_noun("byte", "bytes")}."
  }

  "{finding} {advice}"
}

fn parity_sentence(change: Parity?) -> Text {
  parity = change else return ""
  " Set its parity to {parity.label}."
}

data Speed { baud: Int }
Speed is fields.Fields

// Each speed has a row, and each parity has a column.
view Scores(found: Diagnosis, picked: Settings, on.pick: Settings) {
  live columns = [data_table.column("speed", "Board", has_data: false)] + Parity.all.map(
    parity => data_table.column(parity.name, "{parity.label} {parity.shorthand}", has_data: false)
  )
  live table = data_table.table(speeds.map(baud => Speed { baud }), row => "{row.baud}", @columns)
  live suspects = found.suspects()

  <div class="scores">
    <span class="caption">"Bytes that differ from yours"</span>
    <data_table.Table table={@table} label="Each setting’s score" cards={false}>
      view cell(row, field) {
        if Parity.from_name(field) is some(parity) {
          candidate = Settings { baud: row.baud, parity }
          (edits, is_suspect) = (found.score_of(candidate).edits, @suspects.has(candidate))
          <button
            type="button"
            class="plain key"
            class.suspect={is_suspect}
            aria-label="{candidate.label()} scores {edits}{if is_suspect { ", a suspect" } else { "" }}"
            aria-pressed={candidate == picked}
            on.click={on.pick(candidate)}
          >
            <span class="score">{edits}</span>
            if is_suspect { <Icon name={icons.check}/> }
          </button>
        } else {
          <span class="speed">{row.baud}</span>
        }
      }
    </data_table.Table>
  </div>
}

view Exhibit(found: Diagnosis, score: Score) {
  live evidence = found.evidence(score)
  live is_silent = @evidence.capture.output().is_empty()

  <div class="comparison" role="group" aria-label="Its output and your bytes" tabindex="0">
    <span id="picked" class="caption">
      "A board at {score.candidate.label()}, {score.pace.label}, would give"
      if @is_silent { " nothing at all" }
    </span>
    <LinedUpRow id="its-bytes" columns={@evidence.columns} is_wanted={false}/>
    <span class="caption">"Your bytes"</span>
    <LinedUpRow id="her-bytes" columns={@evidence.columns} is_wanted={true}/>
  </div>
  <LongReplay
    capture={@evidence.capture}
    label="The signal from a board at {score.candidate.label()}, and where your console samples it"
  />
}
