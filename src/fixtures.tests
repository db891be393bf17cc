// Helpers that several modules' tests share.
import ./charts { Chart, Island }
import ./delivery { Leg }
import ./geometry { Point }
import ./puzzles { Puzzle }
import ./ships { Call, IslandId, Ship }

// Makes a ship from one character for each day: an island's digit, or a dot for a day at sea.
pub fn ship(days: Str, name: Str = "Petrel") -> Ship {
  voyage = days.bytes.map(day => if day == '.' { none } else { IslandId.of(Int(day) - Int('0')) })
  Ship { name, voyage }
}

// Makes a leg whose ends are each an island and a day.
pub fn leg(id: Size, from: (IslandId, Int), to: (IslandId, Int)) -> Leg {
  Leg {
    ship: id,
    collected: Call { island: from.0, day: from.1 },
    dropped: Call { island: to.0, day: to.1 },
  }
}

// Four islands in a row. From the west they're 3, the start (0), 1 and home (2).
pub fn row_of_islands() -> Chart {
  places = [("Auk Rock", 280.0), ("Beacon Cay", 480.0), ("Coral Isle", 680.0), ("Dune Head", 80.0)]
  islands = places.map(((name, x)) => Island { name, at: Point { x, y: 200.0 } })
  Chart { islands, start: 0, home: 2 }
}

// A puzzle on that row of islands. Its answer is Wren, which is ship 1, from day 3 to day 5.
pub fn two_ships() -> Puzzle {
  Puzzle(row_of_islands(), [ship("01....2", "Petrel"), ship("..032", "Wren")], 12) catch _ {
    panic("the puzzle is fair")
  }
}
