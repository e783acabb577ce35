// Where linen goes missing.
import fields
import extra/data_table { column }
import ../desk
import ../rules/ledger { Leak }
import ../rules/linen { Item }

pub view Losses() {
  live ledger = desk.shown.books.ledger
  live leaks = @ledger.leaks()

  <div class="stack">
    <dl class="figures">
      for item in Item.all {
        <div data-item={item}>
          <dt>"{item.label} missing"</dt><dd>{@ledger.missing.get(item).with_commas()}</dd>
        </div>
      }
      for item in Item.all {
        <div data-item={item}>
          <dt>"{item.label} worn out"</dt><dd>{@ledger.worn_out.get(item).with_commas()}</dd>
        </div>
      }
    </dl>
    <section class="panel">
      <h2 class="headline">
        if @ledger.worst_place() is some(place) {
          "{desk.shown.name_of(place)} loses the most"
        } else {
          "Nothing is missing"
        }
      </h2>
      <ByPlace leaks={@leaks}/>
      <p class="muted">
        "A short count is charged to the place that the cart left. Linen that turns up on a cart "
        "first cancels that cart’s own shortfalls since it left the store, and the rest is taken "
        "off the place that found it. So a place can show less than zero."
      </p>
    </section>
  </div>
}

data Row {
  id: Text,
  place: Text,
  sheets: Int,
  towels: Int,
  total: Int,
  handled: Int,
  per_thousand: F64?,
}

Row is fields.Fields

fn row_of(leak: Leak) -> Row {
  handled = leak.tally.handled.total()
  Row {
    id: if leak.place is :ward(id) { "{id}" } else { leak.place.stage().name },
    place: desk.shown.name_of(leak.place),
    sheets: leak.tally.missing(:sheets),
    towels: leak.tally.missing(:towels),
    total: leak.pieces(),
    handled,
    per_thousand: if handled > 0 { F64(leak.pieces()) * 1000.0 / F64(handled) } else { none },
  }
}

view ByPlace(leaks: [Leak]) {
  live columns = [
    column("place", "Place", cell_class: "wrap"),
    column("total", "Missing", width: 380),
    column("sheets", "Sheets"),
    column("towels", "Towels"),
    column("handled", "Pieces handled"),
    column("per_thousand", "Per 1,000"),
  ]
  live rows = leaks.map(leak => row_of(leak))
  live longest = @rows.map(row => max(row.sheets, 0) + max(row.towels, 0)).max() else 0
  live table =
    data_table.table(@rows, row => row.id, @columns, default_sort: "-total", is_paged: false)

  <data_table.Table
    table={@table}
    label="Missing linen by place"
    empty="No linen has been counted yet."
  >
    view cell(row, field) {
      match field {
        "place" => <b>{row.place}</b>
        "total" => <Bar row={row} longest={@longest}/>
        "handled" => "{row.handled.with_commas()}"
        "per_thousand" => "{row.per_thousand?.to_fixed(1) else "–"}"
        else => "{@table.cell_text(row, field)}"
      }
    }
  </data_table.Table>
}

view Bar(row: Row, longest: Int) {
  <div class="measure">
    <div class="bar">
      if row.sheets > 0 {
        <span data-item="sheets" style.width="{row.sheets * 100 / longest}%"></span>
      }
      if row.towels > 0 {
        <span data-item="towels" style.width="{row.towels * 100 / longest}%"></span>
      }
    </div>
    <b>{row.total.with_commas()}</b>
  </div>
}
