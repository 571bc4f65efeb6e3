// Keeps alike antennas level. Two are alike if they interfere with each other, and otherwise with
// just the same antennas, so either could take the other's place on the air.
//
// Frames alone don't make them equal, since one may always get the time that a third antenna
// leaves, or always lose a frame's last moments. So each has a tally of its airtime, and one that's
// more than a frame ahead gives way.
part of tower

spec fn are_rivals_in(interferes: [List<Bool>], a: Int, b: Int) -> Bool {
  0 <= a < interferes.size and 0 <= b < interferes[a].size and a != b and interferes[a][b]
}

spec fn are_alike(interferes: [List<Bool>], a: Int, b: Int) -> Bool {
  are_rivals_in(interferes, a, b) and every other in 0..interferes.size {
    if other != a and other != b {
      are_rivals_in(interferes, a, other) == are_rivals_in(interferes, b, other)
    }
  }
}

// Two antennas have the same number just if they're alike.
spec fn are_kinds_of(kinds: [Size], interferes: [List<Bool>]) -> Bool {
  kinds.size == interferes.size and every a, first in kinds {
    every b, second in kinds { (first == second) == (a == b or are_alike(interferes, a, b)) }
  }
}

fn kinds_of(interferes: [List<Bool>]) -> List<Size> {
  proved require every row in interferes { row.size == interferes.size }
  proved require every a in 0..interferes.size {
    every b in 0..interferes.size { interferes[a][b] == interferes[b][a] }
  }

  claim are_kinds_of(result, interferes)

  // Alike antennas silence the same ones, if each counts as silencing itself.
  var silenced = copy interferes
  for index in 0..silenced.size { silenced[index][index] = true }

  silenced.map(row => silenced.find(row) else never)
}

// Who sends when it's this antenna's go: the alike one that's furthest behind, if that's by more
// than a frame.
fn Tower.sender_for(self, index: Size) -> Size {
  require index < @antennas.size
  claim result < @antennas.size and @kinds[result] == @kinds[index]
  claim if @may_send(index) { @may_send(result) }
  claim result == index
    or (@antennas[result].is_waiting() and @tallies[index] - @tallies[result] > frame_length)
  claim every other, each in @antennas {
    if @kinds[other] == @kinds[index] and each.is_waiting() {
      @tallies[result] - @tallies[other] <= frame_length
    }
  }

  var hindmost = index
  for other, kind in @kinds {
    // No alike antenna that's waiting, of those seen so far, is further behind.
    invariant hindmost < @antennas.size and every seen in 0..other {
      if @kinds[seen] == @kinds[index] and @antennas[seen].is_waiting() {
        @tallies[hindmost] <= @tallies[seen]
      }
    }

    is_behind = kind == @kinds[index] and @tallies[other] < @tallies[hindmost]
    if is_behind and @antennas[other].is_waiting() { hindmost = other }
  }

  if @tallies[index] - @tallies[hindmost] > frame_length { hindmost } else { index }
}

// An antenna banks nothing while it's idle. It starts no more than a bundle behind any that's
// alike, and keeps any lead that it had.
fn Tower.tally_on_waking(self, index: Size) -> Total {
  require index < @antennas.size
  claim every other, kind in @kinds {
    if kind == @kinds[index] { result >= @tallies[other] - longest_bundle }
  }

  claim result == @tallies[index] or any other, kind in @kinds {
    kind == @kinds[index] and result == @tallies[other] - longest_bundle
  }

  var tally = @tallies[index]
  for other, kind in @kinds {
    if kind == @kinds[index] { tally = max(tally, @tallies[other] - longest_bundle) }
  }

  tally
}

// An antenna's tally grows by just its airtime, except as it wakes.
spec fn keeps_tallies(before: Tower, after: Tower) -> Bool {
  before.antennas.size == after.antennas.size and every index, each in after.antennas {
    was = before.antennas[index]
    after.tallies[index] - before.tallies[index] == each.airtime() - was.airtime()
      or not was.is_busy()
  }
}

// No antenna is far ahead of a busy one that's alike.
spec fn Tower.is_level(self) -> Bool {
  every a, kind in @kinds {
    every b, each in @antennas {
      if a != b and @kinds[b] == kind and each.is_busy() { @is_in_reach(a, b) }
    }
  }
}

// Antenna a gives way once it's a frame ahead of b, so it can lead by a frame and a bundle. The
// first bundle of its own frame may add one more. But then b's frame comes before a's next, and b
// makes that up in the first half of it.
spec fn Tower.is_in_reach(self, a: Int, b: Int) -> Bool {
  if not (0 <= a < @antennas.size and 0 <= b < @antennas.size) { return false }
  excess = @tallies[a] - @tallies[b] - (frame_length + longest_bundle)
  used = (@antennas[b].on_air?.ends else @now) - (@frame_end - frame_length)
  excess <= 0
    or (excess <= longest_bundle and is_ahead(@last_frames, b, a))
    or (excess <= longest_bundle - used and @has_frame_to_itself(b))
}

spec fn Tower.has_frame_to_itself(self, index: Int) -> Bool {
  0 <= index < @antennas.size
    and @last_frames[index] == @frame_end
    and every other, each in @antennas {
      if are_rivals_in(@interferes, index, other) {
        each.on_air is none and @last_frames[other] != @frame_end
      }
    }
}

// Over any stretch in which two alike antennas both stay busy, the airtime that they're charged
// differs by at most 32 ms. Each end of the stretch may cut one bundle, which makes 40 on the air.
pub proof fn alike_antennas_stay_level(history: [Tower], a: Int, b: Int) {
  require history.size > 0
  require every step in 1..history.size { keeps_tallies(history[step - 1], history[step]) }
  require every tower in history {
    tower.is_level()
      and are_alike(tower.interferes, a, b)
      and tower.antennas[a].is_busy()
      and tower.antennas[b].is_busy()
  }

  spec first = history[0]
  spec last = history[history.size - 1]
  spec a_got = last.antennas[a].airtime() - first.antennas[a].airtime()
  spec b_got = last.antennas[b].airtime() - first.antennas[b].airtime()
  claim (a_got - b_got).abs() <= 32_000

  tally_follows_airtime(history, history.size - 1, a)
  tally_follows_airtime(history, history.size - 1, b)
  prove first.is_in_reach(a, b) and first.is_in_reach(b, a)
  prove last.is_in_reach(a, b) and last.is_in_reach(b, a)
}
