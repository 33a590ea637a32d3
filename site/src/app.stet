import site
import ./chapters/bench { Bench }
import ./chapters/cliff { Cliff }
import ./chapters/closing { Closing }
import ./chapters/framing { Framing }
import ./chapters/mystery { Mystery }
import ./chapters/noise { Noise }
import ./chapters/opening { Opening }
import ./chapters/own_garbage { OwnGarbage }
import ./chapters/stretching { Stretching }

const config = site.Config { base: "./" }

view Page() {
  <main>
    <Opening/>
    <Framing/>
    <Stretching/>
    <Cliff/>
    <Noise/>
    <Bench/>
    <Mystery/>
    <OwnGarbage/>
    <Closing/>
  </main>
}
