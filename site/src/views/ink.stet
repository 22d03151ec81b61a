import ../rules/meeting { Seat }

const ink_count = 12

// The number of a councillor's class in style.css, from `ink-0` on.
pub fn ink(seat: Seat) -> Int { seat.place % ink_count }
