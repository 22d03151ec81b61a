// What each form's Save and Remove do to the record. A form holds a copy from when it was opened,
// so it's refused if another tab has changed that since. Otherwise it could erase an absence or an
// interest, or put back an old time.
import ../rules/meeting {
  Councillor, CouncillorId, Entry, Heading, ItemId, Meeting, Seat, is_split,
}
import ./drafts/councillor_draft { CouncillorDraft }
import ./drafts/item_draft { ItemDraft }
import ./drafts/name_draft { read_new_names }
import ./drafts/problem { Problem }
import ./drafts/split_draft { SplitDraft }
import ./drafts/time_draft { check_for_the_evening }

pub fn add_item(edit meeting: Meeting, draft: ItemDraft) {
  spec is_in_doubt = (old meeting).is_in_the_evening() and draft.has_ambiguous_time()
  claim succeeds == (not is_in_doubt and draft.to_item() succeeds)
  claim before Meeting.add_item(_, added) { added == draft.to_item() }

  check_for_the_evening(meeting, [draft.from, draft.to])
  meeting.add_item(draft.to_item())
}

pub fn save_item(edit meeting: Meeting, opened: Entry, draft: ItemDraft) {
  spec is_fresh = (old meeting).items.get(opened.id) == opened.item
  spec is_in_doubt = (old meeting).is_in_the_evening() and draft.has_ambiguous_time()
  claim succeeds == (is_fresh and not is_in_doubt and draft.to_item() succeeds)
  claim if succeeds { meeting.items.get(opened.id) == draft.to_item() }
  claim keeps_heading_and_other_items(old meeting, meeting, opened.id)
  claim identical(meeting.councillors, (old meeting).councillors)

  check_item(meeting, opened)
  check_for_the_evening(meeting, [draft.from, draft.to])
  meeting.amend_item(opened.id, draft.to_item())
}

pub fn remove_item(edit meeting: Meeting, opened: Entry) {
  claim succeeds == ((old meeting).items.get(opened.id) == opened.item)
  claim if succeeds { not meeting.items.has(opened.id) }
  claim if succeeds {
    every _, councillor in meeting.councillors { not councillor.has_interest_in(opened.id) }
  }

  claim keeps_heading_and_other_items(old meeting, meeting, opened.id)
  claim every who, was in (old meeting).councillors {
    meeting.councillors.get(who) is some(now) and differ_only_over(opened.id, was, now)
  }

  check_item(meeting, opened)
  meeting.remove_item(opened.id)
}

pub fn split_item(edit meeting: Meeting, opened: Entry, draft: SplitDraft) {
  spec is_fresh = (old meeting).items.get(opened.id) == opened.item
  spec is_in_doubt = (old meeting).is_in_the_evening() and draft.at.is_ambiguous()
  claim succeeds == (is_fresh and not is_in_doubt and draft.is_sound_for(opened.item))
  claim if fails { identical(meeting, old meeting) }
  claim if succeeds {
    any second: ItemId { is_split(old meeting, meeting, opened.id, second) }
  }

  claim before Meeting.split_item(_, _, cut) { cut == draft.to_cut(opened.item) }

  check_item(meeting, opened)
  check_for_the_evening(meeting, [draft.at])
  meeting.split_item(opened.id, draft.to_cut(opened.item))
}

fn check_item(meeting: Meeting, opened: Entry) {
  latest = meeting.items.get(opened.id) else fail another_tab_has("removed this item.")
  if latest != opened.item {
    fail another_tab_has("changed this item. Cancel, and open it again.")
  }
}

// `offered` has the items as the form showed them, since they may have been renumbered meanwhile.
pub fn save_councillor(
  edit meeting: Meeting,
  opened: Seat,
  offered: [Entry],
  draft: CouncillorDraft,
) {
  claim if succeeds {
    (old meeting).councillors.get(opened.id) == opened.councillor
  }

  claim if succeeds {
    meeting.councillors.get(opened.id) is some(saved) and draft.says(saved, offered)
  }

  claim if (old meeting).is_in_the_evening() and draft.has_ambiguous_time() { fails }
  claim keeps_all_but_councillor(old meeting, meeting, opened.id)

  check_councillor(meeting, opened)
  check_for_the_evening(meeting, draft.times())
  others = meeting.seats().filter(it => it.id != opened.id).map(it => copy it.councillor.name)
  councillor = draft.to_councillor(others, offered)
  for entry in offered {
    is_new =
      councillor.has_interest_in(entry.id) and not opened.councillor.has_interest_in(entry.id)
    if is_new and meeting.items.get(entry.id) != entry.item {
      fail another_tab_has("changed an item that’s named here. Cancel, and open this again.")
    }
  }

  meeting.amend_councillor(opened.id, councillor)
}

pub fn remove_councillor(edit meeting: Meeting, opened: Seat) {
  claim succeeds == ((old meeting).councillors.get(opened.id) == opened.councillor)
  claim if succeeds { not meeting.councillors.has(opened.id) }
  claim keeps_all_but_councillor(old meeting, meeting, opened.id)

  check_councillor(meeting, opened)
  meeting.remove_councillor(opened.id)
}

fn check_councillor(meeting: Meeting, opened: Seat) {
  latest = meeting.councillors.get(opened.id) else fail another_tab_has("removed this councillor.")
  if latest != opened.councillor {
    fail another_tab_has("changed this councillor. Cancel, and open them again.")
  }
}

pub fn add_councillors(edit meeting: Meeting, typed: [Text]) {
  claim every who, was in (old meeting).councillors { meeting.councillors.get(who) == was }
  claim identical(meeting.items, (old meeting).items) and meeting.heading == (old meeting).heading

  known = meeting.councillors.map((_, councillor) => copy councillor.name)
  for name in read_new_names(typed, known) { meeting.add_councillor(Councillor { name }) }
}

pub fn save_heading(edit meeting: Meeting, opened: Heading, heading: Heading) {
  claim succeeds == ((old meeting).heading == opened)
  claim if succeeds { meeting.heading == heading }
  claim identical(meeting.items, (old meeting).items)
  claim identical(meeting.councillors, (old meeting).councillors)

  check_heading(meeting, opened)
  meeting.heading = heading
}

pub fn check_heading(meeting: Meeting, opened: Heading) {
  claim succeeds == (meeting.heading == opened)

  if meeting.heading != opened {
    fail another_tab_has("changed the heading. Cancel, and open it again.")
  }
}

fn another_tab_has(what: Str) -> Problem { Problem { text: "Another tab has {what}" } }

spec fn keeps_heading_and_other_items(before: Meeting, after: Meeting, id: ItemId) -> Bool {
  after.heading == before.heading and every other: ItemId {
    other == id or after.items.get(other) == before.items.get(other)
  }
}

spec fn keeps_all_but_councillor(before: Meeting, after: Meeting, who: CouncillorId) -> Bool {
  after.heading == before.heading
    and identical(after.items, before.items)
    and every other: CouncillorId {
      other == who or after.councillors.get(other) == before.councillors.get(other)
    }
}

// Only their interest in this one item may differ.
spec fn differ_only_over(id: ItemId, was: Councillor, now: Councillor) -> Bool {
  now == Councillor { ..was, withdrew_from: now.withdrew_from, stayed_for: now.stayed_for }
    and now.withdrew_from.filter(it => it != id) == was.withdrew_from.filter(it => it != id)
    and now.stayed_for.filter(it => it != id) == was.stayed_for.filter(it => it != id)
}
