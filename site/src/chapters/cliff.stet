import fields
import extra/data_table
import ../message
import ../parts/panel { Panel }
import ../parts/terminal { Printout }
import ../rules/capture { Capture }
import ../rules/sender { Transmission }
import ../rules/settings { Baud, Settings }
import ../scope/viewport
import ../wording

const board = Settings {}
const percentages = [50, 88, 92, 94, 96, 98, 100, 102, 104, 106, 108, 112, 200]

pub view Cliff() {
  <div class="prose">
    <h2>"Fine, fine, fine, garbage"</h2>
    <p>
      "No two clocks agree exactly, so why does this ever work? Because the receiver starts counting "
      "afresh at every start bit. The error has only nine and a half bits in which to grow, and it "
      "does no harm until it reaches half a bit. That’s a margin of about 5% each way."
    </p>
  </div>
  <Ladder/>
  <div class="prose">
    <p>
      "The two sides fail differently. A slightly fast receiver finishes early and is ready for the "
      "next start bit, so each letter goes wrong by itself. A slow one is still busy when that bit "
      "goes by. It takes some later fall for a start, and loses track of where the letters even begin."
    </p>
  </div>
}

data Rung { baud: Int }
Rung is fields.Fields

view Ladder() {
  live sent = Transmission { bytes: message.bytes, settings: board }
  live rungs = percentages.map(percent => Rung { baud: board.baud * percent / 100 })
  live columns = [
    data_table.column("speed", "Receiver", has_data: false),
    data_table.column("printout", "The console prints", has_data: false),
    data_table.column(
      "intact",
      "Bytes intact",
      hidden: viewport.is_phone,
      numeric: true,
      has_data: false,
    ),
  ]
  live table = data_table.table(@rungs, rung => "{rung.baud}", @columns)

  <Panel id="cliff" class="slim">
    <data_table.Table table={@table} label="Your message at each speed" cards={false}>
      view cell(rung, field) { <Cell sent={@sent} baud={rung.baud} field={field}/> }
    </data_table.Table>
    view caption() {
      "Your message, sent at 9600 baud and heard by thirteen receivers. The first is set to 4800, and "
      "the last to 19200. Real edges are less sharp than these, so real margins are tighter."
    }
  </Panel>
}

view Cell(sent: Transmission, baud: Baud, field: Str) {
  live heard = Capture(sent, Settings { baud })

  match field {
    "speed" => <span class="speed">{wording.mismatch(baud, board.baud)}</span>
    "printout" => <span class="printout"><Printout capture={@heard}/></span>
    else => "{@heard.intact_count()} of {sent.bytes.size}"
  }
}
