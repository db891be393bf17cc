// Helpers that several modules' tests share.
import ./ships { IslandId, Ship }

// Makes a ship from one character for each day: an island's digit, or a dot for a day at sea.
pub fn ship(days: Str, name: Str = "Petrel") -> Ship {
  voyage = days.bytes.map(day => if day == '.' { none } else { IslandId.of(Int(day) - Int('0')) })
  Ship { name, voyage }
}
