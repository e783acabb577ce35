// The Journal screen.
import browser
import icons { Icon }
import locale
import extra/data_table { DataTable, column }
import ../desk
import ../rules/journal { max_entries }
import ./journal_rows { as_csv, rows_of }

pub view JournalScreen() {
  live columns = [
    column("at", "When"),
    column("what", "What", cell_class: "wrap"),
    column("sheets", "Sheets"),
    column("towels", "Towels"),
    column("note", "Note", sortable: false, cell_class: "wrap"),
  ]
  live rows = rows_of(desk.shown)
  live table = data_table.table(@rows, row => "{row.number}", @columns)

  <section class="panel">
    <DataTable table={@table} label="Journal" empty="Every handover and count will be listed here.">
      view cell(row, field) {
        if field == "at" { "{locale.date_time(row.at)}" } else { "{@table.cell_text(row, field)}" }
      }
      view buttons() {
        <button on.click={Files.download(File([as_csv(@rows)], "linen-journal.csv"))}>
          <Icon name={icons.download}/>"Download all as CSV"
        </button>
      }
    </DataTable>
    <p class="muted">
      "The journal keeps the latest {max_entries.with_commas()} entries. The totals of losses are kept for good."
    </p>
  </section>
}
