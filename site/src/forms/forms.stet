// Draws whichever dialog is open.
import widgets/dialog
import widgets/shortcuts
import ../commands
import ../desk
import ../plans
import ../popup { Popup }
import ./backup { BackupDialog }
import ./handover { HandoverForm }
import ./shelf { FullLoadForm, NewLinenForm, ShelfCountForm, WriteOffForm }
import ./times { MarginForm, RoundTimeForm }
import ./ward { WardCountForm, WardDetails, WardForm }

pub view OpenPopup() {
  // With a key, a dialog that replaces another keeps none of that one's fields.
  if popup.current is some(current) { <DialogFor key={current} current={current}/> }
}

view DialogFor(current: Popup) {
  match current {
    :handover(number, cart, to, load) => <HandoverForm
      number={number}
      cart={cart}
      destination={to}
      planned={load}
    />
    :ward(id) => if plans.outlook_at(:ward(id)) is some(outlook) {
      <WardDetails outlook={outlook}/>
    }
    :add_ward => <WardForm id={none}/>
    :edit_ward(id) => <WardForm id={id}/>
    :count_ward(id) => <WardCountForm id={id}/>
    :new_linen => <NewLinenForm/>
    :write_off => <WriteOffForm/>
    :count_shelf(expected) => <ShelfCountForm expected={expected}/>
    :full_load => <FullLoadForm/>
    :add_round_time => <RoundTimeForm/>
    :margin => <MarginForm/>
    :backups => <BackupDialog/>
    :shortcuts => <ShortcutsDialog/>
  }
}

view ShortcutsDialog() {
  <dialog.Dialog aria-label="Keyboard shortcuts" on.close={popup.close()}>
    <div class="stack">
      <h2>"Keyboard shortcuts"</h2>
      <p>"Tab to any cart, and press Enter to move it on."</p>
      <shortcuts.Sheet commands={commands.all}/>
      <footer class="row"><button class="end" on.click={popup.close()}>"Done"</button></footer>
    </div>
  </dialog.Dialog>
}
