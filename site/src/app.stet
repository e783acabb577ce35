// A circular board of a hospital's linen carts.
import widgets/dialog
import widgets/shortcuts
import widgets/tabs
import widgets/toasts
import widgets/tooltips
import ./commands
import ./desk
import ./forms/forms { OpenPopup }
import ./history
import ./panels/board_screen { BoardScreen }
import ./panels/journal_screen { JournalScreen }
import ./panels/losses { Losses }
import ./panels/needs { Needs }
import ./panels/round_screen { RoundScreen }
import ./panels/stock { Stock }
import ./popup
import ./sample_controls
import ./saves
import ./screens { Screen }
import ./toolbar { Toolbar }

// Erasing a hospital or restoring a backup goes round the rules, so the person has to say yes.
claim before desk.replace_hospital(_) { dialog.confirm returned true }

// No other step may ask to overwrite another tab's work without one.
claim before saves.replace(_, on_clash) { on_clash is :keep_theirs or dialog.confirm returned true }

// A cart counts as clean once its delivery is taken back, so one that a person entered takes a yes.
claim before history.take_back(undone) { undone.delivery is none or dialog.confirm returned true }

// Nothing else on the page may save. A new kind of change belongs in `Hospital.apply`, and not
// here.
claim never uses Storage.set except [
  desk.apply,
  desk.replace_hospital,
  desk.show_sample,
  history.step_back,
  history.step_forward,
  sample_controls.work_hour,
  sample_controls.reset,
]

view Page() {
  var keys = shortcuts.Listener()

  <div
    class="app"
    on.keydown={if @keys.press(event, commands.all) is some(id) { commands.run(id) }}
  >
    <header class="top">
      <h1><img src="/icon.svg" alt=""/>"Linen Cart Loop"</h1>
      <tabs.Tabs
        id="screens"
        class="screens"
        aria-label="Screens"
        items={Screen.all}
        selected={screens.current}
        on.select={screens.show(value)}
      >
        view label(tab) { {tab.label} }
      </tabs.Tabs>
      <Toolbar/>
    </header>
    <main>
      if saves.has_unsaved_work { <UnsavedWarning/> }
      if saves.is_unreadable {
        <p class="alert danger" role="alert">
          "The hospital that’s saved in this browser couldn’t be read. A change will replace it, "
          "so download it from Backups first."
        </p>
      }
      <tabs.Panel id="screens" class="screen">
        match screens.current {
          :board => <BoardScreen/>
          :round => <RoundScreen/>
          :needs => <Needs/>
          :losses => <Losses/>
          :stock => <Stock/>
          :journal => <JournalScreen/>
        }
      </tabs.Panel>
    </main>
    <OpenPopup/>
    <dialog.ConfirmDialog/>
    <toasts.ToastList/>
    <tooltips.Tooltips/>
  </div>
}

view UnsavedWarning() {
  fn open_backups() {
    desk.show_sample(false)
    popup.open(:backups)
  }

  <div class="alert danger unsaved" role="alert">
    <p>
      <b>"Your changes to My hospital couldn’t be saved on this device. "</b>
      "Download them from Backups before you reload or close this page."
    </p>
    <button class="small" on.click={open_backups()}>"Open Backups"</button>
  </div>
}
