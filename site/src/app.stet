// A circular board of a hospital's linen carts.
import widgets/shortcuts
import widgets/toasts
import widgets/tooltips
import ./commands
import ./desk
import ./forms/forms { OpenPopup }
import ./panels/overview { Overview }
import ./toolbar { Toolbar }

view Page() {
  var keys = shortcuts.Listener()

  <div
    class="app"
    on.keydown={if @keys.press(event, commands.all) is some(id) { commands.run(id) }}
  >
    <header class="top">
      <h1><img src="/icon.svg" alt=""/>"Linen Cart Loop"</h1>
      <Toolbar/>
    </header>
    <main>
      if desk.is_unreadable {
        <p class="alert danger" role="alert">
          "The hospital that’s saved in this browser couldn’t be read. A change will replace it."
        </p>
      }
      <Overview/>
    </main>
    <OpenPopup/>
    <toasts.ToastList/>
    <tooltips.Tooltips/>
  </div>
}
