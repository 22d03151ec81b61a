part of councillor_draft

// Opening a councillor's form and saving it keeps the record. The rules' proofs begin at the
// record, so they would miss a form that lost part of it.

// This holds whether or not the box for an absence is changed.
pub proof fn councillor_reads_back(
  councillor: Councillor,
  is_absent: Bool,
  other_names: [Text],
  entries: [Entry],
) {
  require meeting.are_distinct(entries)

  spec draft = CouncillorDraft { ..draft_of_councillor(councillor, entries), is_absent }
  claim draft_of_councillor(councillor, entries).is_absent == councillor.is_absent
  claim if draft.to_councillor(other_names, entries) returns saved {
    saved.is_absent == is_absent
      and saved.arrived == councillor.arrived
      and saved.left == councillor.left
      and saved.stepped_out == councillor.stepped_out
  }

  claim if draft.to_councillor(other_names, entries) returns saved {
    name_the_same(saved.withdrew_from, councillor.withdrew_from, entries)
      and name_the_same(saved.stayed_for, councillor.stayed_for, entries)
  }

  prove every minute: Minute {
    clock.parse(show(minute)) == minute and not show(minute).is_blank()
  } by {
    clock.reads_back(minute)
  }

  if draft.to_councillor(other_names, entries) returns saved {
    labels_read_back(councillor.withdrew_from, entries, draft.withdrew_from, saved.withdrew_from)
    labels_read_back(councillor.stayed_for, entries, draft.stayed_for, saved.stayed_for)
  }
}

// So the rule for evening meetings refuses no time that's left as the form showed it.
pub proof fn shown_councillor_is_not_ambiguous(councillor: Councillor, entries: [Entry]) {
  claim not draft_of_councillor(councillor, entries).has_ambiguous_time()

  prove every minute: Minute { clock.parse(show(minute)) == minute } by { clock.reads_back(minute) }
}

spec fn name_the_same(ids: [ItemId], others: [ItemId], entries: [Entry]) -> Bool {
  every entry in entries { ids.has(entry.id) == others.has(entry.id) }
}

proof fn labels_read_back(ids: [ItemId], entries: [Entry], shown: [Text], saved: [ItemId]) {
  require meeting.are_distinct(entries) and says_items(shown, entries, saved)
  require labels_of(ids, entries) == shown
  claim name_the_same(saved, ids, entries)

  spec named = entries.filter(it => ids.has(it.id))
  prove every at in 0..saved.size { saved[at] == named[at].id } by {
    label_reads_back(named[at], entries, shown[at], saved[at])
  }
}

// A label begins with its number, so it can't be taken for another item with the same title.
proof fn label_reads_back(entry: Entry, entries: [Entry], shown: Str, id: ItemId) {
  require meeting.are_distinct(entries) and entries.has(entry)
  require shown.bytes == label(entry) and says_item(shown, entries, id)
  claim id == entry.id
}
