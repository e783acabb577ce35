// The controls at the top of every screen.
import ./desk

pub view Toolbar() {
  <div class="row end toolbar">
    <div class="segmented" role="group" aria-label="Hospital">
      <button aria-pressed={desk.is_sample} on.click={desk.show_sample(true)}>"Sample"</button>
      <button aria-pressed={not desk.is_sample} on.click={desk.show_sample(false)}>
        "My hospital"
      </button>
    </div>
  </div>
}
