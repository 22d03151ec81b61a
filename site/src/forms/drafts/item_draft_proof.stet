part of item_draft

// Opening an item's form and saving it keeps the record. The rules' proofs begin at the record, so
// they would miss a form that lost part of it.

pub proof fn item_reads_back(item: Item) {
  claim if draft_of_item(item).to_item() returns saved {
    saved.span == item.span and saved.words == item.words
  } else {
    tidy(item.title).is_empty()
  }

  // Each of these fields is shown as text, and read again.
  clock.reads_back(item.span.from)
  clock.reads_back(item.span.to)
  words_read_back(item.words)
}

// So the rule for evening meetings refuses no time that's left as the form showed it.
pub proof fn shown_item_is_not_ambiguous(item: Item) {
  claim not draft_of_item(item).has_ambiguous_time()

  clock.reads_back(item.span.from)
  clock.reads_back(item.span.to)
}

proof fn words_read_back(words: Words) {
  claim "{words}".trim().replace(",", "").to_int() == words

  prove "{words}".trim() == "{words}"
  prove not "{words}".has(',')
  prove "{words}".replace(",", "") == "{words}"
}
