// The count that's taken as a cart moves on.
import icons { Icon }
import ../desk
import ../plans
import ../rules/books { Cart, CartNumber, Count }
import ../rules/dispatch
import ../rules/hospital { Change, Handover }
import ../rules/linen { Counts }
import ../rules/places { Place }
import ../words
import ./change_form { ChangeForm }
import ./fields { CountFields, Draft }
import ./verdict { Verdict }

table Wording | verb: Str  | done: Str {
  deliver     | "Deliver"  | "delivered"
  collect     | "Collect"  | "collected"
  wash        | "Wash"     | "is in the wash"
  put_away    | "Put away" | "is clean and in the store"
  repair      | "Repair"   | "is in repair"
}

table wording_for(destination: Place) -> Wording {
  :ward(_)   => :deliver
  :pickup    => :collect
  :washing   => :wash
  :store     => :put_away
  :repair(_) => :repair
}

pub view HandoverForm(number: CartNumber, cart: Cart, destination: Place, planned: Counts?) {
  var to = destination
  var counted = Draft(
    if cart.place is :store {
      planned else dispatch.packed_load(desk.shown, number)
    } else {
      cart.load
    }
  )

  // The ward's use is learned from this, so it has to be counted and isn't filled in.
  var unused = if cart.place is :ward(_) { Draft {} } else { Draft(Counts {}) }
  var accepted = Counts {}

  fn change() -> Change? {
    count = Count { pieces: try @counted.counts(), accepted: @accepted }
    :hand_over(Handover { cart: number, to: @to, count, unused: try @unused.counts() })
  }

  wording = wording_for(destination)

  <ChangeForm
    title="{wording.verb} cart {number}"
    accept={wording.verb}
    change={change()}
    done="Cart {number} {wording.done}."
  >
    <div class="route">
      <span class="stop" data-stage={cart.place.stage()}>
        {desk.shown.name_of(cart.place)}
        <small>" for {words.span(desk.now - cart.since)}"</small>
      </span>
      <Icon name={icons.arrow_right}/>
      <Destination to={edit @to}/>
    </div>
    <CountFields title="On the cart" hint={hint(wording)} draft={edit @counted} has_focus={true}/>
    if cart.place is :ward(_) {
      <CountFields title="Still unused" hint="What the ward didn’t need" draft={edit @unused}/>
    }
    if @counted.counts() is some(pieces) {
      if cart.place is :store {
        <Packing load={cart.load} wanted={pieces}/>
      } else {
        <Verdict
          place={cart.place}
          expected={cart.load}
          counted={pieces}
          accepted={edit @accepted}
        />
      }
    }
  </ChangeForm>
}

table hint(wording: Wording) -> Str {
  :deliver            => "As it leaves the store"
  :collect or :repair => "Soiled and unused together"
  :wash               => "As the laundry takes it in"
  :put_away           => "As it comes back clean"
}

view Destination(edit to: Place) {
  if @to is :ward(ward) {
    <select aria-label="Ward" value={ward} on.change={@to = :ward(value)}>
      for outlook in plans.board.ranking {
        <option value="{outlook.ward}">{outlook.name}</option>
      }
    </select>
  } else {
    <span class="stop" data-stage={@to.stage()}>{desk.shown.name_of(@to)}</span>
  }
}

view Packing(load: Counts, wanted: Counts) {
  (taken, left) = (wanted.beyond(load), load.beyond(wanted))

  <p class="verdict muted" aria-live="polite">
    "The shelf has {desk.shown.books.shelf.in_words()}."
    if not taken.is_empty() { " Add {taken.in_words()} to the cart." }
    if not left.is_empty() { " Put {left.in_words()} back on the shelf." }
  </p>
}
