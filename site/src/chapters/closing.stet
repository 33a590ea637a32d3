pub view Closing() {
  <div class="prose">
    <h2>"Back at the bench"</h2>
    <p>
      "So garbage is good news. It usually means that the board is running and talking, and that you’ve "
      "found the right pin. Before you reach for a spare, look at what kind of garbage it is. "
      "If you know what the board should say, "
      <a href="#your-own-garbage">"Your own garbage"</a>
      " can name the settings for you."
    </p>
    <dl>
      <dt>"Too many characters"</dt>
      <dd>"The board is slower than the console. Try a lower speed."</dd>
      <dt>"Far too few"</dt>
      <dd>"The board is faster. Try a higher speed, and start with 115200."</dd>
      <dt>"The right letters, flagged"</dt>
      <dd>"The speed is right, or nearly. Check the parity."</dd>
      <dt>"Some letters right, the same ones each time"</dt>
      <dd>"Check the parity, and then whether the board’s clock is a few percent off."</dd>
      <dt>"Different mistakes each time"</dt>
      <dd>"Suspect noise. Shorten the wires, and make sure that the two ends share a ground."</dd>
    </dl>
  </div>
}
