// Lays out a half circle of seats, whose outer row has a radius of 100 around the origin.

pub data Spot { x: F64, y: F64 }

// The spots run from left to right, so members who are together on the roster sit together.
pub data Seating { spots: List<Spot>, seat_radius: F64 }

const half_turn = 3.141592653589793

pub fn arrange_seats(count: Int) -> Seating {
  var spacing = 36.0
  while row_radii(spacing).sum(radius => capacity(radius, spacing)) < count { spacing *= 0.96 }

  var placed = List<(F64, F64)>()
  var room_left = row_radii(spacing).sum(radius => capacity(radius, spacing))
  for radius in row_radii(spacing) {
    seats = ((count - placed.size) * capacity(radius, spacing)).ceil_div(room_left)
    room_left -= capacity(radius, spacing)
    for seat in 0..seats {
      share = if seats == 1 { 0.5 } else { F64(seat) / F64(seats - 1) }
      placed.push((share * half_turn, radius))
    }
  }

  placed.sort_with((a, b) => a.0 < b.0)
  spots =
    placed.map(((angle, radius)) => Spot { x: -radius * angle.cos(), y: -radius * angle.sin() })
  Seating { spots, seat_radius: spacing * 0.43 }
}

fn row_radii(spacing: F64) -> List<F64> {
  rows = (60.0 / spacing).floor().to_int_clamped(0, 10_000) + 1
  List.filled_by(rows, row => 100.0 - F64(row) * spacing)
}

fn capacity(radius: F64, spacing: F64) -> Int {
  (half_turn * radius / spacing).floor().to_int_clamped(0, 100_000) + 1
}

test "everyone has a seat, and no two touch" {
  count = each(0..120)
  seating = arrange_seats(count)
  expect seating.spots.size == count
  for i, a in seating.spots {
    for b in seating.spots[..i] {
      expect (a.x - b.x).hypot(a.y - b.y) > 2.0 * seating.seat_radius
    }
  }
}
