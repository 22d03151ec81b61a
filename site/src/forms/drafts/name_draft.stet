// Councillors' names as they're typed into a form.
import ../../rules/names { fault_in, tidy }
import ./problem { Problem }

pub fn read_name(typed: Str, other_names: [Text]) -> Text {
  name = tidy(typed)
  match fault_in(name, other_names) {
    some(:blank) => fail Problem { text: "Give the councillor a name." }
    some(:taken) => fail Problem { text: "There’s already a councillor called {name}." }
    none => name
  }
}

pub fn read_new_names(typed: [Text], known: [Text]) -> List<Text> {
  if typed.is_empty() { fail Problem { text: "Give at least one name." } }
  var all: List<Text> = copy known
  for name in typed { all.push(read_name(name, all)) }
  all[known.size..]
}
