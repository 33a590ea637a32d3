pub view Legend() {
  <ul aria-label="What a sample’s color means">
    <li class="in-place">"in the right bit"</li>
    <li class="out-of-place">"in the wrong bit"</li>
    <li class="on-glitch">"on a glitch"</li>
  </ul>
}
