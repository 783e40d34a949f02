// Holds each field to its limit, and says so when that leaves something out. The cutting is left to
// the field's `maxlength`, which keeps the caret and the field's own Undo as they should be.
import browser
import widgets/toasts
import ./rules/field { Field }

// Every field that has a limit is one of these two. It's given its `text`, and any other attribute
// or handler is passed on.
pub view LimitedInput(field: Field, text: Str, ...input) {
  <input
    maxlength={field.most_letters}
    value={text}
    on.beforeinput={hold_to_limit(field, value, event)}
    on.paste={hold_to_limit(field, value, event)}
    ...
  />
}

pub view LimitedTextArea(field: Field, text: Str, ...textarea) {
  <textarea
    maxlength={field.most_letters}
    value={text}
    on.beforeinput={hold_to_limit(field, value, event)}
    on.paste={hold_to_limit(field, value, event)}
    ...
  ></textarea>
}

// `text` is what the field holds before the edit. A page test's paste sends only `on.paste`, and a
// browser's sends `on.beforeinput` too, which does no harm.
fn hold_to_limit(field: Field, text: Str, event: TextEvent) {
  (from, to) = event.selection else (text.size, text.size)
  staying = "{text[..from]}{text[to..]}"
  entered = field.as_entered(if event.input_type == "insertLineBreak" { "\n" } else { event.text })
  taken = field.part_taken(staying, entered)
  make_room(field, "{staying}{taken}", event)
  if taken != entered { say_limit(field) }
}

// A browser counts some letters twice, such as an emoji.
fn make_room(field: Field, text: Str, event: TextEvent) {
  target = browser.event_of(event.handle)?.target else return
  length = field.most_letters + text.utf16_size() - text.char_count()
  if target.as<HTMLInputElement>() is some(input) { input.max_length = length }
  if target.as<HTMLTextAreaElement>() is some(area) { area.max_length = length }
}

// A restart takes the last toast away, so that typing on into a full field doesn't pile them up.
action say_limit(field: Field) {
  restart if running

  notice =
    "A {field.noun} holds {field.most_letters.with_commas()} letters, so the rest was left out."
  _ = await toasts.show_with_button(notice, "OK", kind: :warning)
}
