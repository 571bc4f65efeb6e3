// The steps of the proofs that no antenna waits long, and that alike antennas stay level.
part of tower

proof fn fewer_ahead_than_antennas(last_frames: [Int], index: Int) {
  require 0 <= index < last_frames.size
  claim count_ahead(last_frames, index) < last_frames.size
}

proof fn deadline_holds(history: [Tower], end: Int, index: Int) {
  require 0 <= end < history.size
  require every step in 1..history.size { keeps_deadlines(history[step - 1], history[step]) }
  require every tower in history {
    0 <= index < tower.antennas.size and tower.antennas[index].is_busy()
  }

  require history[0].antennas[index].is_waiting()

  spec got = history[end].antennas[index].airtime() - history[0].antennas[index].airtime()
  claim history[end].antennas.size == history[0].antennas.size and got >= 0
  claim if got == 0 {
    history[end].antennas[index].is_waiting()
      and history[end].deadline(index) <= history[0].deadline(index)
  }

  if end > 0 { deadline_holds(history, end - 1, index) }
}

// Each antenna that's still waiting has moved up the line by at least this many places.
spec fn line_has_moved(before: Tower, after: Tower, places: Int) -> Bool {
  before.antennas.size == after.antennas.size and every index, each in after.antennas {
    was = before.antennas[index]
    each.airtime() >= was.airtime()
      and if was.is_waiting() and each.airtime() == was.airtime() {
        each.is_waiting()
          and after.last_frames[index] == before.last_frames[index]
          and count_ahead(after.last_frames, index)
            <= count_ahead(before.last_frames, index) - places
      }
  }
}

// An antenna that's given a frame goes to the back of the line, so those behind it move up.
proof fn line_moves_up(was: [Int], now: [Int], served: Int) {
  require now.size == was.size and 0 <= served < was.size
  require every other in 0..was.size {
    if other != served { now[other] == was[other] }
  }

  claim every index in 0..was.size {
    if index != served and now[served] > was[index] {
      count_ahead(now, index) == count_ahead(was, index) - Int(is_ahead(was, served, index))
    }
  } by {
    if index != served and now[served] > was[index] {
      count_differs_at(
        range_list(0, was.size),
        served,
        other => is_ahead(now, other, index),
        other => is_ahead(was, other, index),
      )
    }
  }
}

proof fn tally_follows_airtime(history: [Tower], end: Int, index: Int) {
  require 0 <= end < history.size
  require every step in 1..history.size { keeps_tallies(history[step - 1], history[step]) }
  require every tower in history {
    0 <= index < tower.antennas.size and tower.antennas[index].is_busy()
  }

  claim history[end].tallies[index] - history[0].tallies[index]
    == history[end].antennas[index].airtime() - history[0].antennas[index].airtime()

  if end > 0 { tally_follows_airtime(history, end - 1, index) }
}

// Every antenna's tally has grown by just its airtime.
spec fn tallies_only_airtime(before: Tower, after: Tower) -> Bool {
  before.antennas.size == after.antennas.size and every index, each in after.antennas {
    after.tallies[index] - before.tallies[index]
      == each.airtime() - before.antennas[index].airtime()
  }
}

// The frame starts now, and is held by just the antennas that are on the air.
spec fn Tower.is_giving_out_frame(self) -> Bool {
  @frame_end == @now + frame_length and every index, each in @antennas {
    (@last_frames[index] == @frame_end) == (each.on_air is not none)
  }
}

// Whether b is so far behind a that it needs a frame to catch up.
spec fn Tower.lags(self, a: Int, b: Int) -> Bool {
  0 <= a < @antennas.size
    and 0 <= b < @antennas.size
    and @kinds[a] == @kinds[b]
    and @antennas[b].is_busy()
    and @tallies[a] - @tallies[b] > frame_length + longest_bundle
}

// What the choice of a sender has to satisfy, for the tower to stay level.
spec fn Tower.is_fair_sender(self, is_new_frame: Bool, sender: Int) -> Bool {
  0 <= sender < @antennas.size
    and @may_send(sender)
    and (every b, each in @antennas {
      if b != sender and @kinds[b] == @kinds[sender] and each.is_busy() {
        if is_new_frame {
          not is_ahead(@last_frames, b, sender) and not @lags(sender, b) and each.on_air is none
        } else {
          @tallies[sender] - @tallies[b] <= frame_length
        }
      }
    })
    and every a in 0..@antennas.size {
      every b in 0..@antennas.size {
        if @lags(a, b) and @has_frame_to_itself(b) { not are_rivals_in(@interferes, b, sender) }
      }
    }
}

proof fn sender_is_fair(tower: Tower, is_new_frame: Bool, next: Size, sender: Size) {
  require if is_new_frame { tower.is_giving_out_frame() }
  require tower.next_to_send() == next and next < tower.antennas.size
  require sender == if is_new_frame { next } else { tower.sender_for(next) }
  claim if tower.is_level() { tower.is_fair_sender(is_new_frame, sender) }
}

proof fn bundle_keeps_level(before: Tower, after: Tower, is_new_frame: Bool, sender: Size) {
  require if is_new_frame { before.is_giving_out_frame() }
  require after.antennas.size == before.antennas.size and sender < before.antennas.size
  require after.now == before.now and after.frame_end == before.frame_end
  require after.kinds == before.kinds and after.interferes == before.interferes
  require every other, each in after.antennas {
    if other != sender {
      identical(each, before.antennas[other])
        and after.tallies[other] == before.tallies[other]
        and after.last_frames[other] == before.last_frames[other]
    }
  }

  require after.last_frames[sender]
    == if is_new_frame { before.frame_end } else { before.last_frames[sender] }
  require after.antennas[sender].on_air is some(bundle)
    and bundle.starts == before.now
    and after.tallies[sender] == before.tallies[sender] + bundle.ends - bundle.starts
  claim if before.is_level() and before.is_fair_sender(is_new_frame, sender) { after.is_level() }
}
