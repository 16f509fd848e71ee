// Knows which tray is where.
//
// Positions are fixed places beside the loop, one tray apart, and are counted downstream from the
// origin. Trays are numbered in the order in which they pass the origin. Both start at 0.

import ./refusal { Refusal }

pub type Track { pub readonly tray_count: Int, pub readonly at_origin: Int }
  claim 0 <= @at_origin < @tray_count

pub fn Track.new(tray_count: Int, at_origin: Int) -> Track fails Refusal {
  if tray_count < 1 { fail :no_trays }
  if not 0 <= at_origin < tray_count { fail :no_such_tray }
  Track { tray_count, at_origin }
}

// Returns whether the number is that of a tray, or equally of a position.
pub fn Track.has(self, number: Int) -> Bool {
  // The sorter's claims call this, so it has one of its own.
  claim result == any tray in 0..@tray_count { tray == number }

  0 <= number < @tray_count
}

pub fn Track.next_at_origin(self) -> Int {
  if @at_origin + 1 == @tray_count { 0 } else { @at_origin + 1 }
}

// Moves the loop on by one tray. The caller names the tray that has reached the origin, because
// after a missed report every parcel would otherwise be tipped at the wrong chute.
pub fn Track.advance(edit self, at_origin: Int) fails Refusal {
  if at_origin != @next_at_origin() { fail :out_of_step }
  @at_origin = at_origin
}

pub fn Track.tray_at(self, position: Int) -> Int {
  require @has(position)

  // It's the tray that was at the origin `position` moves ago.
  claim result == (@at_origin - position).floor_mod(@tray_count)

  if position <= @at_origin { @at_origin - position } else { @at_origin - position + @tray_count }
}

// Returns how far downstream one position is from another, which is less than a lap. For two trays,
// it's how many moves the second is behind the first.
pub fn Track.distance(self, from: Int, to: Int) -> Int {
  require @has(from) and @has(to)

  claim result == (to - from).floor_mod(@tray_count)

  if from <= to { to - from } else { to - from + @tray_count }
}
