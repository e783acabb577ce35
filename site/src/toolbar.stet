// The controls at the top of every screen.
import icons { Icon }
import widgets/dialog
import widgets/menus { Menu, MenuItem }
import ./desk
import ./history
import ./popup
import ./rules/hospital { Hospital }
import ./sample_controls

pub view Toolbar() {
  <div class="row end toolbar">
    <div class="segmented" role="group" aria-label="Hospital">
      <button aria-pressed={desk.is_sample} on.click={desk.show_sample(true)}>"Sample"</button>
      <button aria-pressed={not desk.is_sample} on.click={desk.show_sample(false)}>
        "My hospital"
      </button>
    </div>
    <button
      class="ghost icon"
      aria-label="Undo"
      data-tip="Undo"
      disabled={not history.can_undo}
      on.click={history.step_back()}
    >
      <Icon name={icons.undo_2}/>
    </button>
    <button
      class="ghost icon"
      aria-label="Redo"
      data-tip="Redo"
      disabled={not history.can_redo}
      on.click={history.step_forward()}
    >
      <Icon name={icons.redo_2}/>
    </button>
    <MoreMenu/>
  </div>
}

view MoreMenu() {
  <Menu class="ghost icon" aria-label="More">
    view label() { <Icon name={icons.ellipsis}/> }
    <MenuItem on.click={popup.open(:shortcuts)}>"Keyboard shortcuts"</MenuItem>
    if desk.is_sample {
      <MenuItem on.click={sample_controls.reset()}>"Reset the sample"</MenuItem>
    } else {
      <MenuItem on.click={popup.open(:backups)}>"Backups"</MenuItem>
      <MenuItem on.click={ask_to_erase()}>"Erase my hospital"</MenuItem>
    }
  </Menu>
}

action ask_to_erase() {
  skip if running

  question = "Erase all your wards, carts and counts?"
  if await dialog.confirm(question, accept: "Erase", is_destructive: true) {
    desk.replace_hospital(Hospital())
  }
}
