import ../../rules/helpers { random_meeting }
import ../../rules/meeting { max_words }
import ./councillor_draft { draft_of_councillor }
import ./item_draft { draft_of_item }

type Few = Int where 0 <= it <= 12

// The proofs beside this file leave out the wording, and would allow a councillor to be refused.
test "a form that's left as it opened is accepted, and gives back the whole record" (
  seed: u64,
  items: Few,
) {
  record = random_meeting(seed, items, 6, most_words: max_words)
  entries = record.entries()
  for _, item in record.items { expect draft_of_item(item).to_item() == item }
  for _, councillor in record.councillors {
    expect draft_of_councillor(councillor, entries).to_councillor([], entries) == councillor
  }
}
