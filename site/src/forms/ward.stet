// The dialogs about one ward.
import widgets/dialog
import ../desk
import ../popup
import ../rules/hospital { Change }
import ../rules/linen { Item }
import ../rules/outlook { Outlook }
import ../rules/places { WardId }
import ../words
import ./change_form { ChangeForm }
import ./chart { SupplyChart }
import ./fields { CountFields, Draft }

pub view WardDetails(outlook: Outlook) {
  <dialog.Dialog class="details" aria-label={outlook.name} on.close={popup.close()}>
    <div class="stack">
      <header class="row">
        <h2>{outlook.name}</h2>
        <span class="state" data-urgency={outlook.urgency(desk.now)}>
          {words.shortage(outlook, desk.now)}
        </span>
      </header>
      <SupplyChart outlook={outlook} now={desk.now}/>
      <dl class="figures">
        for item in Item.all {
          <div data-item={item}>
            <dt>"{item.label} a day"</dt><dd>"{words.whole(outlook.use.get(item))}"</dd>
          </div>
        }
      </dl>
      <p class="muted basis">"Its use is {words.basis(outlook.use)}."</p>
      <footer class="row">
        <button on.click={popup.open(:count_ward(outlook.ward))}>"Count its linen"</button>
        <button on.click={popup.open(:edit_ward(outlook.ward))}>"Edit"</button>
        <button on.click={popup.make(:close_ward(outlook.ward), "{outlook.name} removed.")}>
          "Remove"
        </button>
        <button class="primary end" autofocus on.click={popup.close()}>"Done"</button>
      </footer>
    </div>
  </dialog.Dialog>
}

// With no `id`, this adds a ward.
pub view WardForm(id: WardId?) {
  var name = if id is some(ward) { desk.shown.wards[ward].name } else { "" }
  var guess = if id is some(ward) { Draft(desk.shown.wards[ward].guess) } else { Draft {} }

  fn change() -> Change? {
    counts = try @guess.counts()
    if id is some(ward) { :edit_ward(ward, @name, counts) } else { :add_ward(@name, counts) }
  }

  <ChangeForm
    title={if id is none { "New ward" } else { "Edit ward" }}
    accept="Save"
    change={change()}
    done="{@name.trim()} saved."
  >
    <label>"Name"<input autofocus autocomplete="off" value={edit @name}/></label>
    <CountFields
      title="Daily use"
      hint="A guess, until a day has been counted. A quarter of it is the floor: the use is never taken to be less."
      draft={edit @guess}
    />
  </ChangeForm>
}

pub view WardCountForm(id: WardId) {
  var clean = Draft {}

  <ChangeForm
    title="Count {desk.shown.name_of(:ward(id))}"
    accept="Record"
    change={@clean.counts().map(pieces => Change.count_ward(id, pieces))}
    done="The forecast now starts from that count."
  >
    <p class="muted">"This corrects the forecast. It doesn’t change the books."</p>
    <CountFields title="Clean on the ward" draft={edit @clean} has_focus={true}/>
  </ChangeForm>
}
