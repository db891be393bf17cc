// How each ship is marked. Its initial and its dashes still tell it apart on a photocopy.
import markup
import ./geometry { Point }
import ./ships { Ship, ShipId }
import ./svg { Font }

pub table Livery | color: Str | tint: Str | dashes: Str {
  red            | "#b5301f"  | "#fbe6e1" | "none"
  blue           | "#1b5aa6"  | "#e0ecfa" | "9 4"
  green          | "#1f7343"  | "#e0f2e5" | "2 4"
  purple         | "#77399a"  | "#f0e5f7" | "12 4 2 4"
  ochre          | "#99600a"  | "#faeed5" | "5 3"
  slate          | "#37474f"  | "#e6eaec" | "16 4"
}

pub fn of(ship: ShipId) -> Livery { Livery.all[ship] }

// Draws a hull from above, with the ship's initial on its deck. A heading of 0 points right.
pub fn boat(id: ShipId, ship: Ship, at: Point, heading_degrees: F64 = 0.0) -> Html {
  font = Font { size: 11.0, color: "white", anchor: :middle, is_bold: true }
  """
    <path d="M-9,-6 Q4,-12 16,0 Q4,12 -9,6 Z" transform="translate({svg.pair(at)}) rotate({svg.number(heading_degrees)})" fill="{of(id).color}" stroke="white"/>
    {svg.text(at.x, at.y + 4.0, ship.name.first_bytes(1), font)}
    """
}
