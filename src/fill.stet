// The polygons that a stroke hands back, which are counted against the caller's limit.
import ./curve { Vector2 }
import ./point_limit { TooManyPoints }

pub type Fill { pub readonly polygons: List<List<Vector2>>, pub readonly limit: Size, room: Size }
  claim @polygons.sum(polygon => polygon.size) + @room == @limit
  claim every polygon in @polygons {
    polygon.size > 1 and identical(polygon[0], polygon[polygon.size - 1])
  }

pub fn Fill.new(limit: Size) -> Fill { Fill { polygons: [], limit, room: limit } }

// Lets work stop early, once it's sure to add at least this many points.
pub fn Fill.check_room(self, points: Int) fails TooManyPoints {
  if points > @room { fail TooManyPoints { limit: @limit } }
}

// Adds the polygon with these corners, and closes it by repeating the first.
pub fn Fill.add(edit self, take corners: List<Vector2>) fails TooManyPoints {
  first = corners.first() else panic("a polygon has corners")
  @check_room(corners.size + 1)
  corners.push(first)
  @room -= corners.size
  @polygons.push(corners)
}
