// The instrument that a figure is mounted in, with its caption below.
pub view Panel(id: HtmlName, caption: view(), children: view()) {
  <figure id={id}>
    <div class="panel dark">children()</div>
    <figcaption>caption()</figcaption>
  </figure>
}
