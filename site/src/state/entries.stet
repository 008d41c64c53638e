// The two settings that are typed. Until an entry is taken, its field says one thing and the plan
// follows another, so printing has to allow for it.
import browser
import ../rules/timer { tenths_text }
import ./setup

pub table Entry | form_id: Literal | field_id: Literal {
  base_time     | "base-form"      | "base-field"
  print_length  | "length-form"    | "length-field"
}

// What has been typed in each field since it last took an entry. form_state.is_dirty won't do,
// since it goes on comparing with the old setting after another tab has changed it.
var typed = Map<Entry, Text>()

// The fields whose entries were refused, or haven't been entered yet.
pub live untaken =
  Entry.all.filter(entry => @typed.get(entry) is some(text) and text != in_use(entry))

pub fn in_use(entry: Entry) -> Text {
  match entry {
    :base_time => tenths_text(setup.timer.base)
    :print_length => "{setup.enlarger.print_length}"
  }
}

pub fn field_of(entry: Entry) -> HTMLInputElement {
  document.get_element_by_id(entry.field_id)?.as<HTMLInputElement>()
    else panic("both fields are always drawn")
}

pub fn note_typed(entry: Entry) { @typed[entry] = field_of(entry).value }
pub fn note_taken(entry: Entry) { _ = @typed.swap_remove(entry) }

pub action print() {
  skip if running

  // This takes a good entry, and shows a bad one's refusal again if typing had cleared it.
  for entry in copy @untaken {
    form = field_of(entry).form else panic("each field has a form")
    await form.request_submit()
  }

  if @untaken.first() is some(refused) {
    Window.focus(refused.field_id)
    Window.scroll_into_view(refused.form_id)
  } else {
    Window.print()
  }
}
