// How many carts the wards need, and the times that the answer comes from.
import fields
import extra/data_table { column }
import ../desk
import ../rules/fleet { Fleet, Need }
import ../rules/places { Stage }
import ../rules/timing
import ../words

const most_carts_drawn = 6

pub view Needs() {
  live advised = fleet.recommend(desk.shown)

  <div class="stack">
    <div class="columns">
      <Recommendation advised={@advised}/>
      <Circuit time={@advised.circuit}/>
    </div>
    <ByWard needs={@advised.needs}/>
  </div>
}

view Recommendation(advised: Fleet) {
  (owned, in_repair) = (desk.shown.books.carts_in_use(), desk.shown.books.carts_in_repair())
  lacking = advised.linen.beyond(desk.shown.books.in_loop())

  <section class="panel recommendation">
    <h2 class="headline">"The wards need {advised.carts} carts"</h2>
    <p>
      "You have {owned}, {advice(owned, advised)}. "
      if in_repair > 0 { "Another {in_repair.with_noun("is", "are")} in repair. " }
      if lacking.is_empty() {
        "There’s enough linen in the loop to fill {advised.carts}."
      } else {
        "Filling {advised.carts} would take another {lacking.in_words()}."
      }
    </p>
    if advised.may_need > advised.carts { <Doubts advised={advised}/> }
  </section>
}

fn advice(owned: Int, advised: Fleet) -> Text {
  (needed, enough) = (advised.carts, advised.may_need)
  if owned < needed { return "so add {needed - owned}" }
  if owned < enough { return "but you may need {enough}" }
  if owned > enough { "so you can spare {owned - enough}" } else { "which is just right" }
}

view Doubts(advised: Fleet) {
  <p class="muted">
    "A ward’s latest cart can’t show that its guess is too high, if it came back used up. "
    "Going by the guess for those below makes {advised.may_need} carts in all."
  </p>
  <ul class="doubts" data-urgency="soon">
    for need in advised.needs.filter(need => need.may_need > need.carts) key need.ward {
      <li>"{desk.shown.name_of(:ward(need.ward))} may need {need.may_need}"</li>
    }
  </ul>
}

view Circuit(time: Duration?) {
  <section class="panel circuit">
    if time is some(whole) {
      <h2 class="headline">"A circuit takes about {words.span(whole)}"</h2>
      <div class="legs">
        for stage in [Stage.ward, :pickup, :washing] {
          leg = timing.time_in(desk.shown.journal, stage) else continue
          <div class="leg" data-stage={stage} style.flex-grow="{leg / 1m + 1}">
            <b>{words.span(leg)}</b><div>{stage.label}</div>
          </div>
        }
      </div>
    } else {
      <h2 class="headline">"No circuit is timed yet"</h2>
      <p>
        "Until a cart has been all the way round, one is taken to last {words.span(fleet.assumed_circuit)}."
      </p>
    }
  </section>
}

data Row {
  ward: Text,
  basis: Text,
  sheets: Int,
  towels: Int,
  loads: F64,
  circuit: Duration,
  carts: Int,
}

Row is fields.Fields

fn row_of(need: Need) -> Row {
  Row {
    ward: desk.shown.name_of(:ward(need.ward)),
    basis: words.basis(need.use),
    sheets: words.whole(need.use.sheets),
    towels: words.whole(need.use.towels),
    loads: need.loads_a_day,
    circuit: need.circuit,
    carts: need.carts,
  }
}

view ByWard(needs: [Need]) {
  live columns = [
    column("ward", "Ward", width: 240, cell_class: "wrap"),
    column("sheets", "Sheets a day"),
    column("towels", "Towels a day"),
    column("loads", "Loads a day"),
    column("circuit", "Circuit", numeric: true),
    column("carts", "Carts needed", width: 240),
  ]
  live table = data_table.table(
    needs.map(need => row_of(need)),
    row => row.ward,
    @columns,
    default_sort: "-carts",
    is_paged: false,
  )

  <section class="panel">
    <h2>"Ward by ward"</h2>
    <data_table.Table
      table={@table}
      label="Carts needed by each ward"
      empty="There are no wards yet."
    >
      view cell(row, field) {
        match field {
          "ward" => <span><b>{row.ward}</b><small class="muted">" {row.basis}"</small></span>
          "loads" => "{row.loads.to_fixed(2)}"
          "circuit" => "{words.span(row.circuit)}"
          "carts" => <CartRow count={row.carts}/>
          else => "{@table.cell_text(row, field)}"
        }
      }
    </data_table.Table>
    <p class="muted">
      "A ward needs its loads a day times the days in its circuit, plus {fleet.margin_percent}%, "
      "rounded up, and never fewer than {fleet.fewest_carts} carts. A circuit runs from leaving the "
      "clean store to coming back, and each time shown is the median of recent ones. A circuit "
      "with a repair in it isn’t timed."
    </p>
  </section>
}

view CartRow(count: Int) {
  <span class="needed">
    if count <= most_carts_drawn {
      for index in 0..count key index { <i></i> }
    }
    <b>"{count}"</b>
  </span>
}
