// Who may check an item, and what stands in the way of those who may not.
import ./clock { Minute, Span }
import ./meeting { Councillor, CouncillorId, ItemId, Meeting }

pub fn was_in_room(meeting: Meeting, councillor: Councillor, minute: Int) -> Bool {
  not councillor.is_absent
    and (councillor.arrived else clock.day_start) <= minute
    and minute < (councillor.left else clock.day_end)
    and not councillor.stepped_out.any(span => span.has(minute))
    and not councillor.withdrew_from.any(id => is_under_way(meeting, id, minute))
}

fn is_under_way(meeting: Meeting, id: ItemId, minute: Int) -> Bool {
  meeting.items.get(id) is some(item) and item.span.has(minute)
}

// This is the brief's rule, stated minute by minute, and the claims are all in terms of it. The
// code that chooses checkers uses `obstacle`, which compares the ends of spans instead.
pub fn may_check(meeting: Meeting, who: CouncillorId, id: ItemId) -> Bool {
  councillor = meeting.councillors.get(who) else return false
  item = meeting.items.get(id) else return false
  not councillor.has_interest_in(id)
    and every minute in item.span.from..item.span.to { was_in_room(meeting, councillor, minute) }
}

pub type Obstacle =
  | not_recorded
  | declared_interest
  | absent
  | arrived_late(Minute)
  | left_early(Minute)
  | stepped_out(Span)
  | withdrew_from_another(Span)

// Why the councillor may not check the item, or none if they may.
pub fn obstacle(meeting: Meeting, who: CouncillorId, id: ItemId) -> Obstacle? {
  claim (result is none) == may_check(meeting, who, id)
  claim if result is some(reason) { is_true_reason(meeting, who, id, reason) }

  councillor = meeting.councillors.get(who) else return :not_recorded
  span = meeting.items.get(id)?.span else return :not_recorded
  if councillor.withdrew_from.has(id) or councillor.stayed_for.has(id) { return :declared_interest }
  if councillor.is_absent { return :absent }
  if councillor.arrived is some(arrived) and arrived > span.from { return :arrived_late(arrived) }
  if councillor.left is some(left) and left < span.to { return :left_early(left) }
  for away in councillor.stepped_out {
    if away.overlaps(span) {
      prove not was_in_room(meeting, councillor, max(away.from, span.from))
      return :stepped_out(away)
    }
  }

  // Items may overlap, so leaving the room for one can mean missing part of another.
  for other in councillor.withdrew_from {
    away = meeting.items.get(other)?.span else continue
    if away.overlaps(span) {
      prove not was_in_room(meeting, councillor, max(away.from, span.from))
      return :withdrew_from_another(away)
    }
  }

  none
}

pub spec fn is_true_reason(
  meeting: Meeting,
  who: CouncillorId,
  id: ItemId,
  reason: Obstacle,
) -> Bool {
  councillor = meeting.councillors.get(who) else return reason == :not_recorded
  span = meeting.items.get(id)?.span else return reason == :not_recorded
  match reason {
    :not_recorded => false
    :declared_interest => councillor.has_interest_in(id)
    :absent => councillor.is_absent
    :arrived_late(minute) => councillor.arrived == minute and minute > span.from
    :left_early(minute) => councillor.left == minute and minute < span.to
    :stepped_out(away) => councillor.stepped_out.has(away) and away.overlaps(span)
    :withdrew_from_another(away) => {
      away.overlaps(span)
        and councillor.withdrew_from.any(other => meeting.items.get(other)?.span == away)
    }
  }
}

pub fn eligible(meeting: Meeting, id: ItemId) -> List<CouncillorId> {
  claim every who: CouncillorId { result.has(who) == may_check(meeting, who, id) }

  meeting.councillors.keys().filter(who => obstacle(meeting, who, id) is none)
}
