// The shelf and the carts, and the ways to add to them or take from them.
import fields
import icons { Icon }
import extra/data_table { column }
import ../desk
import ../popup
import ../rules/books { Cart, CartNumber }
import ../rules/linen { Counts, Item }
import ../rules/places { Stage }
import ../words

pub view Stock() {
  <div class="stock">
    <div class="stack">
      <section class="panel shelf">
        <h2>"On the shelf"</h2>
        <p class="muted">"Carts are topped up from here as they leave the clean store."</p>
        <Figures counts={desk.shown.books.shelf}/>
        <div class="row">
          <button on.click={popup.open(:new_linen)}>"Add linen"</button>
          <button on.click={popup.open(:count_shelf(desk.shown.books.shelf))}>"Count"</button>
          <button on.click={popup.open(:write_off)}>"Write off"</button>
        </div>
      </section>
      <section class="panel full-load">
        <h2>"A full load"</h2>
        <Figures counts={desk.shown.full_load}/>
        <div class="row"><button on.click={popup.open(:full_load)}>"Change"</button></div>
      </section>
    </div>
    <Carts/>
  </div>
}

view Figures(counts: Counts) {
  <dl class="figures">
    for item in Item.all {
      <div data-item={item}><dt>{item.label}</dt><dd>{counts.get(item).with_commas()}</dd></div>
    }
  </dl>
}

data Row { number: CartNumber, place: Text, waited: Duration, load: Counts, stage: Stage }
Row is fields.Fields

fn row_of(number: CartNumber, cart: Cart) -> Row {
  Row {
    number,
    place: desk.shown.name_of(cart.place),
    waited: desk.now - cart.since,
    load: cart.load,
    stage: cart.place.stage(),
  }
}

// A press of Repair or Repaired. `position` is where its row was in the table.
data Press { cart: CartNumber, position: Int?, time_stamp: F64 }

const double_press_ms = 500.0

// In a sorted table, the first press can move another cart under the pointer.
fn Press.repeats(self, last: Press) -> Bool {
  @time_stamp - last.time_stamp < double_press_ms
    and (@cart == last.cart or @position == last.position)
}

view Carts() {
  var last_press: Press? = none
  live columns = [
    column("number", "Cart", width: 80),
    column("place", "Place", width: 200),
    column("waited", "There for", width: 100),
    column("load.sheets", "Sheets", width: 90),
    column("load.towels", "Towels", width: 90),
    data_table.actions_column("Actions", width: 230),
  ]
  live rows = desk.shown.books.carts.map((number, cart) => row_of(number, cart))
  live table = data_table.table(
    @rows,
    row => "{row.number}",
    @columns,
    default_sort: "number",
    is_paged: false,
  )

  // This goes by the event's time, since a busy page can run the handler much later.
  fn press_repair(row: Row, time_stamp: F64) {
    position = @table.page.find_where(shown => shown.record.number == row.number)
    press = Press { cart: row.number, position, time_stamp }
    is_repeat = @last_press is some(last) and press.repeats(last)
    @last_press = press
    if is_repeat { return }
    if row.stage is :repair {
      popup.return_from_repair(row.number)
    } else {
      popup.send_for_repair(row.number)
    }
  }

  <section class="panel">
    <header>
      <h2>{@rows.size.with_noun("cart", "carts")}</h2>
      <button on.click={popup.add_cart()}><Icon name={icons.plus}/>"Add a cart"</button>
    </header>
    <data_table.Table table={@table} label="Carts" empty="There are no carts yet.">
      view cell(row, field) {
        match field {
          "number" => "Cart {row.number}"
          "waited" => "{words.span(row.waited)}"
          "actions" => <div class="cart-actions">
            if row.stage is :store { <CleanCartActions number={row.number} load={row.load}/> }
            <RepairButton
              number={row.number}
              is_in_repair={row.stage is :repair}
              on.click={press_repair(row, event.time_stamp)}
            />
          </div>
          else => "{@table.cell_text(row, field)}"
        }
      }
    </data_table.Table>
  </section>
}

view CleanCartActions(number: CartNumber, load: Counts) {
  <button
    class="ghost small"
    aria-label="Unload cart {number}"
    disabled={load.is_empty()}
    on.click={popup.make(:unload_cart(number), "Cart {number}’s linen is on the shelf.")}
  >
    "Unload"
  </button>
  <button
    class="ghost small"
    aria-label="Retire cart {number}"
    on.click={popup.make(:retire_cart(number), "Cart {number} retired.")}
  >
    "Retire"
  </button>
}

// One button does both steps, so it keeps the focus.
view RepairButton(number: CartNumber, is_in_repair: Bool, ...button) {
  label = if is_in_repair { "Repaired" } else { "Repair" }

  <button
    class="small repair"
    class.ghost={not is_in_repair}
    aria-label="{label} cart {number}"
    ...
  >
    {label}
  </button>
}
