import ../rules/frame { Parity }

// A row of buttons, of which at most one is chosen.
pub view Choice<T: Equal + Owned + Copy>(
  title: Str,
  options: [T],
  chosen: T?,
  label: view(T),
  on.choose: T,
) {
  <div class="choice" role="group" aria-label={title}>
    <span class="caption">{title}</span>
    <div class="options">
      for index, option in options key index {
        <button
          type="button"
          class="plain key"
          aria-pressed={chosen == option}
          on.click={on.choose(option)}
        >
          label(option)
        </button>
      }
    </div>
  </div>
}

pub view ParityChoice(title: Str, edit parity: Parity) {
  <Choice title={title} options={Parity.all} chosen={@parity} on.choose={@parity = value}>
    view label(option) { {option.label} }
  </Choice>
}
