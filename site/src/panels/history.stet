// The journal's screen.
import browser
import icons { Icon }
import locale
import extra/data_table { DataTable, column }
import ../desk
import ../rules/journal { max_entries }
import ./lines { as_csv, lines_of }

pub view History() {
  live columns = [
    column("at", "When"),
    column("what", "What", cell_class: "wrap"),
    column("sheets", "Sheets"),
    column("towels", "Towels"),
    column("note", "Note", sortable: false, cell_class: "wrap"),
  ]
  live rows = lines_of(desk.shown)
  live table = data_table.table(@rows, line => "{line.number}", @columns)

  <section class="panel">
    <DataTable table={@table} label="Journal" empty="Every handover and count will be listed here.">
      view cell(line, field) {
        if field == "at" {
          "{locale.date_time(line.at)}"
        } else {
          "{@table.cell_text(line, field)}"
        }
      }
      view buttons() {
        <button on.click={Files.download(File([as_csv(@rows)], "linen-journal.csv"))}>
          <Icon name={icons.download}/>"Download all as CSV"
        </button>
      }
    </DataTable>
    <p class="muted">
      "The journal keeps the latest {max_entries.with_commas()} entries. The totals of losses are kept for good."
    </p>
  </section>
}
