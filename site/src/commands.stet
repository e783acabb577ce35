// The keyboard's shortcuts.
import widgets/shortcuts { Command }
import ./desk
import ./history
import ./plans
import ./popup

pub type Id = deliver | undo | redo

pub const all: List<Command<Id>> = [
  Command { id: Id.deliver, label: "Make the next delivery", keys: "n" },
  Command { id: Id.undo, label: "Undo", keys: "mod+z" },
  Command { id: Id.redo, label: "Redo", keys: "mod+shift+z" },
]

pub fn run(id: Id) {
  match id {
    :deliver => if plans.board.advice is :deliver(next) {
      popup.hand_over(next.cart, :ward(next.ward))
    }
    :undo => history.step_back()
    :redo => history.step_forward()
  }
}
