// The instrument that a figure is mounted in, with its caption below.
pub view Panel(caption: view(), children: view(), ...figure) {
  <figure ...>
    <div class="panel dark">children()</div>
    <figcaption>caption()</figcaption>
  </figure>
}
