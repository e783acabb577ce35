// Keeping a hospital in a file, and reading it back.
import browser
import uploads
import widgets/dialog
import ../desk
import ../popup
import ../rules/backups
import ../saves

pub view BackupDialog() {
  var is_bad_file = false

  fn download() {
    Files.download(File([saves.backup_text()], "linen-cart-loop.json"))
  }

  action restore(file: File) {
    skip if running

    text = await Files.read_text(file)
    restored = backups.read(text else "")
    @is_bad_file = restored is none
    hospital = restored else return
    if await dialog.confirm(
      "Replace your hospital with this backup?",
      accept: "Replace",
      is_destructive: true,
    ) {
      desk.replace_hospital(hospital)
      popup.finish("The backup is restored.")
    }
  }

  <dialog.Dialog aria-label="Backups" on.close={popup.close()}>
    <div class="stack">
      <h2>"Backups"</h2>
      <p>
        "Your hospital is kept only in this browser. A backup keeps it safe, or takes it to another computer."
      </p>
      if @is_bad_file {
        <p class="alert danger" role="alert">"That isn’t a backup, or its books don’t balance."</p>
      }
      <footer class="row">
        <button class="primary" on.click={download()}>"Download"</button>
        <uploads.FileButton
          accept=".json"
          multiple={false}
          on.files={for file in value { restore(file) }}
        >
          "Restore from a file"
        </uploads.FileButton>
        <button class="end" on.click={popup.close()}>"Done"</button>
      </footer>
    </div>
  </dialog.Dialog>
}
