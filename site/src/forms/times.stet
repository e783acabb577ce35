// The dialogs about when the rounds are made.
import time { TimeOfDay }
import ../desk
import ../rules/hospital { Change }
import ../rules/timetable { round_time }
import ./change_form { ChangeForm }

pub view RoundTimeForm() {
  var chosen: TimeOfDay? = none

  <ChangeForm
    title="New round time"
    accept="Add"
    change={@chosen.map(time => Change.add_round_time(round_time(time)))}
    done="The round time is added."
  >
    <label>"Every day at"<input type="time" required autofocus value={edit @chosen}/></label>
  </ChangeForm>
}

pub view MarginForm() {
  var hours: Int? = desk.shown.timetable.margin_hours

  <ChangeForm
    title="Change the margin"
    accept="Save"
    change={@hours.map(margin => Change.set_margin(margin))}
    done="The margin is saved."
  >
    <p class="muted">"This is how long every ward should last beyond the next round."</p>
    <label>
      "Margin in hours"
      <input inputmode="numeric" autocomplete="off" required autofocus value={edit @hours}/>
    </label>
  </ChangeForm>
}
