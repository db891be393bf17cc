// Helpers that several modules' tests share.
import ./delivery { Leg }
import ./ships { Call, IslandId, Ship }

// Makes a ship from one character for each day: an island's digit, or a dot for a day at sea.
pub fn ship(days: Str, name: Str = "Petrel") -> Ship {
  voyage = days.bytes.map(day => if day == '.' { none } else { IslandId.of(Int(day) - Int('0')) })
  Ship { name, voyage }
}

// Makes a leg whose ends are each an island and a day.
pub fn leg(id: Size, from: (IslandId, Int), to: (IslandId, Int)) -> Leg {
  Leg {
    ship: id,
    collected: Call { island: from.0, day: from.1 },
    dropped: Call { island: to.0, day: to.1 },
  }
}
