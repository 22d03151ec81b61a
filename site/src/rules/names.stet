// How names and titles are spaced, and which names councillors may have, in a form or a file.
import unicode

// Takes out the spaces at the ends, and any doubled ones.
pub fn tidy(typed: Str) -> Text { unicode.trim(typed).words().list().join(" ") }

pub type Fault = blank | taken

// The margin has only a name, so two councillors can't share one. `name` is already tidy.
pub fn fault_in(name: Str, others: [Text]) -> Fault? {
  if name.is_empty() { return :blank }
  if others.any(other => unicode.name_key(other) == unicode.name_key(name)) { return :taken }
  none
}

// Whether a council may have these names, whatever their spacing.
pub fn are_sound(names: [Text]) -> Bool {
  tidied = names.map(name => tidy(name))
  every at, name in tidied { fault_in(name, tidied[..at]) is none }
}
