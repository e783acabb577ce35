// Draws whichever dialog is open.
import ../desk
import ../popup
import ./handover { HandoverForm }
import ./shelf { FullLoadForm, NewLinenForm, ShelfCountForm, WriteOffForm }
import ./ward { WardCountForm, WardDetails, WardForm }

pub view OpenPopup() {
  current = popup.current else return

  match current {
    :handover(number, cart, to) => <HandoverForm number={number} cart={cart} destination={to}/>
    :ward(id) => if desk.outlook_at(:ward(id)) is some(outlook) { <WardDetails outlook={outlook}/> }
    :add_ward => <WardForm id={none}/>
    :edit_ward(id) => <WardForm id={id}/>
    :count_ward(id) => <WardCountForm id={id}/>
    :new_linen => <NewLinenForm/>
    :write_off => <WriteOffForm/>
    :count_shelf => <ShelfCountForm/>
    :full_load => <FullLoadForm/>
  }
}
