// The dialogs about the linen in the clean store.
import ../desk
import ../rules/books { Count }
import ../rules/hospital { Change }
import ../rules/linen { Counts }
import ./change_form { ChangeForm }
import ./fields { CountFields, Draft }
import ./verdict { Verdict }

pub view NewLinenForm() {
  var added = Draft {}
  live change = @added.counts().map(pieces => Change.put_into_service(pieces))

  <ChangeForm
    title="Put linen into service"
    accept="Add"
    change={@change}
    done="The new linen is on the shelf."
  >
    <CountFields
      title="New linen"
      hint="It goes on the store’s shelf"
      draft={edit @added}
      has_focus={true}
    />
  </ChangeForm>
}

pub view WriteOffForm() {
  var worn = Draft {}
  live change = @worn.counts().map(pieces => Change.write_off(pieces))

  <ChangeForm
    title="Write off worn linen"
    accept="Record"
    change={@change}
    done="That’s recorded as worn out."
  >
    <CountFields
      title="Worn out"
      hint="It comes off the store’s shelf"
      draft={edit @worn}
      has_focus={true}
    />
  </ChangeForm>
}

pub view ShelfCountForm(expected: Counts) {
  var counted = Draft(expected)
  var accepted = Counts {}
  live change =
    @counted.counts().map(pieces => Change.count_shelf(Count { pieces, accepted: @accepted }))

  <ChangeForm title="Count the shelf" accept="Record" change={@change} done="The shelf is counted.">
    <CountFields
      title="On the shelf"
      hint="Leave out what’s on carts"
      draft={edit @counted}
      has_focus={true}
    />
    if @counted.counts() is some(pieces) {
      <Verdict place={:store} expected={expected} counted={pieces} accepted={edit @accepted}/>
    }
  </ChangeForm>
}

pub view FullLoadForm() {
  var load = Draft(desk.shown.full_load)
  live change = @load.counts().map(pieces => Change.set_full_load(pieces))

  <ChangeForm
    title="Change the full load"
    accept="Save"
    change={@change}
    done="Carts will be packed to that load."
  >
    <CountFields title="A full cart" draft={edit @load} has_focus={true}/>
  </ChangeForm>
}
