import site
import ./chapters/opening { Opening }

const config = site.Config { base: "./" }

view Page() {
  <main>
    <Opening/>
  </main>
}
