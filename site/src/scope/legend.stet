pub view Legend() {
  <ul aria-label="What a sample’s color means">
    <li class="in-place">"in its own bit"</li>
    <li class="out-of-place">"drifted out of it"</li>
    <li class="on-glitch">"on a glitch"</li>
  </ul>
}
