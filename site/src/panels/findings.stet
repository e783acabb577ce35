// The main findings of two other screens, as buttons that lead there.
import icons { Icon }
import ../desk
import ../rules/fleet
import ../screens { Screen }

pub view Findings() {
  live owned = desk.shown.books.carts_in_use().with_noun("cart", "carts")
  live in_repair = desk.shown.books.carts_in_repair()
  live aside = if @in_repair > 0 { ", plus {@in_repair} in repair" } else { "" }
  live needed = fleet.recommend(desk.shown).carts
  live worst = desk.shown.books.ledger.worst_place().map(place => desk.shown.name_of(place))

  <div class="findings">
    <Finding screen={:needs} topic="You have {@owned}{@aside}" finding="Wards need {@needed}"/>
    <Finding screen={:losses} topic="Biggest losses" finding={@worst else "None so far"}/>
  </div>
}

view Finding(screen: Screen, topic: Str, finding: Str) {
  <button class="finding plain" on.click={screens.show(screen)}>
    <span><small>"{topic} "</small><b>{finding}</b></span>
    <Icon name={icons.chevron_right}/>
  </button>
}
