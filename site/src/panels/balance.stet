// The sum that the books keep for each item.
import ../desk
import ../rules/linen { Item }

pub view Balance() {
  <section class="panel">
    <h2>"Every piece accounted for"</h2>
    <div class="sums">
      for item in Item.all {
        <p class="sum" data-item={item}>
          <span class="item">{item.label}</span>
          <Term pieces={desk.shown.books.in_loop().get(item)} label="in the loop"/>
          <span>"+"</span>
          <Term pieces={desk.shown.books.ledger.losses().get(item)} label="lost"/>
          <span>"="</span>
          <Term
            pieces={desk.shown.books.ledger.put_into_service.get(item)}
            label="put into service"
          />
        </p>
      }
    </div>
  </section>
}

view Term(pieces: Int, label: Str) {
  <span class="term"><b>"{pieces.with_commas()} "</b><small>{label}</small></span>
}
