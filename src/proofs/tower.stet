// The steps of the proof that no antenna waits long.
part of tower

proof fn fewer_ahead_than_antennas(last_frames: [Int], index: Int) {
  require 0 <= index < last_frames.size
  claim count_ahead(last_frames, index) < last_frames.size
}

// Each antenna that's still waiting has moved up the line by at least this many places.
spec fn line_has_moved(before: Tower, after: Tower, places: Int) -> Bool {
  before.antennas.size == after.antennas.size and every index, each in after.antennas {
    was = before.antennas[index]
    each.airtime() >= was.airtime()
      and if was.is_waiting() and each.airtime() == was.airtime() {
        each.is_waiting()
          and after.last_frames[index] == before.last_frames[index]
          and count_ahead(after.last_frames, index)
            <= count_ahead(before.last_frames, index) - places
      }
  }
}

// An antenna that's given a frame goes to the back of the line, so those behind it move up.
proof fn line_moves_up(was: [Int], now: [Int], served: Int) {
  require now.size == was.size and 0 <= served < was.size
  require every other in 0..was.size {
    if other != served { now[other] == was[other] }
  }

  claim every index in 0..was.size {
    if index != served and now[served] > was[index] {
      count_ahead(now, index) == count_ahead(was, index) - Int(is_ahead(was, served, index))
    }
  } by {
    if index != served and now[served] > was[index] {
      count_differs_at(
        range_list(0, was.size),
        served,
        other => is_ahead(now, other, index),
        other => is_ahead(was, other, index),
      )
    }
  }
}
