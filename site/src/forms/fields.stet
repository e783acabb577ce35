// The fields in which sheets and towels are counted.
import ../rules/linen { Counts }

type Typed = Int where 0 <= it, "Enter a whole number, 0 or more."

// A count as it's being typed, when either field may be blank.
pub data Draft { sheets: Typed? = none, towels: Typed? = none }

pub fn Draft.new(counts: Counts) -> Draft { Draft { sheets: counts.sheets, towels: counts.towels } }

pub fn Draft.counts(self) -> Counts? { Counts(try @sheets, try @towels) }

pub view CountFields(title: Str, edit draft: Draft, hint: Str = "", has_focus: Bool = false) {
  <div class="counts" role="group" aria-label={title}>
    <div class="title"><b>{title}</b><small>{hint}</small></div>
    <label data-item="sheets">
      "Sheets"
      <input
        aria-label="{title}: sheets"
        inputmode="numeric"
        autocomplete="off"
        required
        autofocus={has_focus}
        value={edit @draft.sheets}
      />
    </label>
    <label data-item="towels">
      "Towels"
      <input
        aria-label="{title}: towels"
        inputmode="numeric"
        autocomplete="off"
        required
        value={edit @draft.towels}
      />
    </label>
  </div>
}
