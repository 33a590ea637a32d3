import site
import ./chapters/framing { Framing }
import ./chapters/opening { Opening }

const config = site.Config { base: "./" }

view Page() {
  <main>
    <Opening/>
    <Framing/>
  </main>
}
