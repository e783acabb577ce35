// What a count will do to the books, shown before it's recorded.
import ../desk
import ../rules/linen { Counts }
import ../rules/places { Place }

pub view Verdict(place: Place, expected: Counts, counted: Counts, edit accepted: Counts) {
  difference = desk.shown.books.ledger.compare(expected, counted)

  <div class="verdict stack" aria-live="polite">
    if counted == expected { <p class="alert success">"That matches the last count."</p> }
    if not difference.lost.is_empty() {
      <p class="alert warning">
        "{difference.lost.in_words()} will be recorded as missing at {desk.shown.name_of(place)}."
      </p>
    }
    if not difference.found.is_empty() {
      <p class="alert success">
        "{difference.found.in_words()} that had gone missing will be recorded as found."
      </p>
    }
    if not difference.unknown.is_empty() {
      <label>
        <input
          type="checkbox"
          checked={@accepted.covers(difference.unknown)}
          on.change={@accepted = if checked { difference.unknown } else { Counts {} }}
        />
        "Put the extra {difference.unknown.in_words()} into service"
      </label>
    }
  </div>
}
