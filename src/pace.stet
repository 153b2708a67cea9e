// How many windows to sift at once.
//
// A large batch is quicker, but it holds a lead for every segment that begins in it, which can be
// many times the pairs that are active at any one window. So a batch has only so much room for
// leads, and is cut down until they fit.

pub type Pace { pub readonly windows: Size, least: Size, most: Size } where least <= windows <= most

pub fn Pace.new(least: Size, most: Size) -> Pace { Pace { windows: most, least, most } }

// Halves the batch. Returns false if it's already as small as it can be.
pub fn Pace.slow_down(edit self) -> Bool {
  claim result == (@windows < old @windows)

  if @windows == @least { return false }
  @windows = max(@windows / 2, @least)
  true
}

// Doubles the batch if the last one's leads left plenty of room.
pub fn Pace.speed_up(edit self, leads: Int, room: Size) {
  if 4 * leads <= room { @windows = min(2 * @windows, @most) }
}
