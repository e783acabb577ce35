// The fields in which sheets and towels are counted.
import browser
import ../rules/linen { Counts, Item }

type Typed = Int where 0 <= it, "Enter a whole number, 0 or more."

// A count as it's being typed, when either field may be blank.
pub data Draft { sheets: Typed? = none, towels: Typed? = none }

pub fn Draft.new(counts: Counts) -> Draft { Draft { sheets: counts.sheets, towels: counts.towels } }

pub fn Draft.counts(self) -> Counts? { Counts(try @sheets, try @towels) }

pub view CountFields(title: Str, edit draft: Draft, hint: Str = "", has_focus: Bool = false) {
  <div class="counts" role="group" aria-label={title}>
    <div class="title"><b>{title}</b><small>{hint}</small></div>
    <CountField title={title} item={:sheets} count={edit @draft.sheets} autofocus={has_focus}/>
    <CountField title={title} item={:towels} count={edit @draft.towels}/>
  </div>
}

view CountField(title: Str, item: Item, edit count: Typed?, ...input) {
  <label data-item={item}>
    {item.label}
    <input
      aria-label="{title}: {item.name}"
      inputmode="numeric"
      autocomplete="off"
      required
      value={edit @count}
      on.focus={select_focused_field()}
      ...
    />
  </label>
}

// What's typed then replaces the last count, and isn't joined on to it.
fn select_focused_field() {
  if document.active_element?.as<HTMLInputElement>() is some(field) { field.select() }
}
