// The controls at the top of every screen.
import icons { Icon }
import ./desk

pub view Toolbar() {
  <div class="row end toolbar">
    <div class="segmented" role="group" aria-label="Hospital">
      <button aria-pressed={desk.is_sample} on.click={desk.show_sample(true)}>"Sample"</button>
      <button aria-pressed={not desk.is_sample} on.click={desk.show_sample(false)}>
        "My hospital"
      </button>
    </div>
    <button
      class="ghost icon"
      aria-label="Undo"
      data-tip="Undo"
      disabled={not desk.can_undo}
      on.click={desk.step_back()}
    >
      <Icon name={icons.undo_2}/>
    </button>
    <button
      class="ghost icon"
      aria-label="Redo"
      data-tip="Redo"
      disabled={not desk.can_redo}
      on.click={desk.step_forward()}
    >
      <Icon name={icons.redo_2}/>
    </button>
  </div>
}
