// The tower: which antennas are on the air, as its clock runs. Times are in microseconds.
//
// Time is divided into frames, and no bundle crosses the end of one. A frame goes to the antenna
// that has gone longest without one, and to all the others that can then send too. The rest may
// fill any silence that those leave. src/alike.stet keeps that from favoring one of two equals.
part alike, proofs/tower

import random
import ./antenna { Antenna, Delivery, is_reshared, least_room }
import ./customer { Lane, Side, has_same_packets, is_offered, is_send_error_counted, is_trimmed }
import ./plan { AntennaPlan, Plan }
import ./radio { Link, Time, longest_bundle }
import ./rota { Shares }
import ./totals { Total }

const frame_length = 2 * longest_bundle

// Where a customer is on the tower.
pub data Place { antenna: Size, seat: Size }

pub type Tower {
  pub readonly antennas: List<Antenna>,
  interferes: List<List<Bool>>,  // for each pair of antennas
  last_frames: List<Int>,        // for each antenna, the end of the last frame that it was given
  kinds: List<Size>,             // for each antenna, a number that it shares with those alike
  tallies: List<Total>,          // for each antenna, its airtime, plus what it passed up while idle
  places: Map<Text, Place>,
  pub readonly now: Time = 0,
  frame_end: Int = 0,
  luck: random.Rng,  // decides which bundles are lost
}
  claim @interferes.size == @antennas.size
    and every row in @interferes { row.size == @antennas.size }
  claim every a in 0..@antennas.size {
    every b in 0..@antennas.size { @interferes[a][b] == @interferes[b][a] }
  }

  claim @last_frames.size == @antennas.size and 0 <= @frame_end <= @now + frame_length
  claim every last_frame in @last_frames { last_frame <= @frame_end }
  claim @tallies.size == @antennas.size and are_kinds_of(@kinds, @interferes)
  claim every method { @interferes == old @interferes and @kinds == old @kinds }

  claim every each in @antennas { each.now == @now }

  // A name leads to the seat of the customer who has it, and always to the same one.
  claim every name, place in @places { is_seat_of(@antennas, place, name) }
  claim every method { identical(@places, old @places) }
  claim every each in @antennas {
    every customer in each.customers { @has_customer(customer.name) }
  }

  // Antennas that interfere are never on the air together.
  claim every a, first in @antennas {
    every b, second in @antennas {
      if a != b and @interferes[a][b] { first.on_air is none or second.on_air is none }
    }
  }

  // And a bundle counts as on the air for all of its time.
  claim every each in @antennas {
    if each.on_air is some(bundle) { bundle.starts <= @now <= bundle.ends <= @frame_end }
  }

  claim every method { keeps_bundles_whole(old self, self) }

  claim every method except [finish_if_due] {
    if (old self).wastes_no_air() { @wastes_no_air() }
  }

  claim every method except [advance_to, move_clock] { keeps_deadlines(old self, self) }

  // No packet vanishes. The methods that are left out account for each one in their own claims.
  claim every method except [accept, advance_to, finish_if_due, note_send_error] {
    @undelivered() == (old self).undelivered()
  }

  claim every method except [accept] { wakes_nobody(old self, self) }

  claim every method except [set_shares] { keeps_shares(old self, self) }

  claim every method { keeps_tallies(old self, self) }
  claim every method except [advance_to, move_clock] {
    if (old self).is_level() { @is_level() }
  }

pub spec fn is_seat(antennas: [Antenna], place: Place) -> Bool {
  place.antenna < antennas.size and place.seat < antennas[place.antenna].customers.size
}

pub spec fn is_seat_of(antennas: [Antenna], place: Place, name: Str) -> Bool {
  is_seat(antennas, place) and antennas[place.antenna].customers[place.seat].name == name
}

pub spec fn Tower.has_customer(self, name: Str) -> Bool { @places.has(name) }

// How many packets are waiting, or have been counted as dropped.
pub spec fn Tower.undelivered(self) -> Int { @antennas.sum(each => each.undelivered()) }

// No antenna that was idle has packets now.
spec fn wakes_nobody(before: Tower, after: Tower) -> Bool {
  before.antennas.size == after.antennas.size and every index, each in after.antennas {
    if each.is_busy() { before.antennas[index].is_busy() }
  }
}

spec fn keeps_shares(before: Tower, after: Tower) -> Bool {
  before.antennas.size == after.antennas.size and every index, each in after.antennas {
    was = before.antennas[index]
    each.customers.size == was.customers.size
      and every seat, customer in each.customers { customer.shares == was.customers[seat].shares }
  }
}

// Time doesn't go back, no bundle is cut short, and none starts in the past.
spec fn keeps_bundles_whole(before: Tower, after: Tower) -> Bool {
  before.now <= after.now
    and before.antennas.size == after.antennas.size
    and every index, each in after.antennas {
      was_on_air = before.antennas[index].on_air
      each.on_air == was_on_air
        or ((if was_on_air is some(ended) { ended.ends <= after.now })
          and (if each.on_air is some(started) { started.starts >= before.now }))
    }
}

// An antenna with packets is silent only while a rival sends, or in a frame's last moments while
// some other antenna does.
spec fn Tower.wastes_no_air(self) -> Bool {
  every index, each in @antennas {
    if each.is_waiting() {
      any other, sender in @antennas {
        sender.on_air is not none and (@interferes[index][other] or @frame_end - @now < least_room)
      }
    }
  }
}

spec fn is_ahead(last_frames: [Int], other: Int, index: Int) -> Bool {
  0 <= other < last_frames.size
    and 0 <= index < last_frames.size
    and (last_frames[other] < last_frames[index]
      or (last_frames[other] == last_frames[index] and other < index))
}

// How many antennas have a better right to the next frame.
spec fn count_ahead(last_frames: [Int], index: Int) -> Int {
  range_list(0, last_frames.size).count(other => is_ahead(last_frames, other, index))
}

// A waiting antenna sends by the end of this frame, and of one more for each that's ahead of it.
spec fn Tower.deadline(self, index: Int) -> Int {
  max(@frame_end, @now) + frame_length * count_ahead(@last_frames, index)
}

// Until a waiting antenna has been on the air, its deadline is never put off. It may be left with
// nothing to send, if its packets are all late.
spec fn keeps_deadlines(before: Tower, after: Tower) -> Bool {
  before.antennas.size == after.antennas.size and every index, each in after.antennas {
    was = before.antennas[index]
    each.airtime() >= was.airtime()
      and if was.is_waiting() and each.airtime() == was.airtime() and each.is_busy() {
        each.is_waiting() and after.deadline(index) <= before.deadline(index)
      }
  }
}

// An antenna with packets gets on the air within a frame for each antenna of the tower.
pub proof fn no_antenna_waits_long(history: [Tower], index: Int) {
  require history.size > 0
  require every step in 1..history.size { keeps_deadlines(history[step - 1], history[step]) }
  require 0 <= index < history[0].antennas.size and history[0].antennas[index].is_waiting()
  require every tower in history {
    index < tower.antennas.size and tower.antennas[index].is_busy()
  }

  spec first = history[0]
  spec last = history[history.size - 1]
  claim last.antennas.size == first.antennas.size
  claim if last.now - first.now > first.antennas.size * 8_000 {
    last.antennas[index].airtime() > first.antennas[index].airtime()
  }

  fewer_ahead_than_antennas(first.last_frames, index)
  deadline_holds(history, history.size - 1, index)
}

// No urgent packet is still waiting 204 ms after it was taken. None vanishes either, so by then it
// has arrived or been counted as dropped.
pub proof fn no_urgent_packet_waits_long(tower: Tower, place: Place, to: Side) {
  require is_seat(tower.antennas, place)
  claim every packet in tower.antennas[place.antenna].customers[place.seat].waiting(:urgent(to)) {
    tower.now - packet.taken < 204_000
  }
}

pub fn Tower.new(plan: Plan, seed: Int) -> Tower {
  claim result.antennas.size == plan.antennas.size and result.wastes_no_air() and result.is_level()
  claim every each in plan.antennas {
    every customer in each.customers { result.places.has(customer.name) }
  }

  claim every index, each in plan.antennas {
    every seat, customer in each.customers {
      result.antennas[index].customers[seat].shares == customer.shares
    }
  }

  claim every a, first in plan.antennas {
    every b, second in plan.antennas {
      result.interferes[a][b]
        == (first.interferes_with.has(second.name) or second.interferes_with.has(first.name))
    }
  }

  interferes = plan.antennas.map(a => plan.antennas.map(b => are_rivals(a, b)))
  Tower {
    antennas: plan.antennas.map(each => Antenna(each)),
    kinds: kinds_of(interferes),
    interferes,
    last_frames: List.filled(plan.antennas.size, 0),
    tallies: List.filled(plan.antennas.size, 0),
    places: places_in(plan),
    luck: random.new(seed),
  }
}

fn are_rivals(a: AntennaPlan, b: AntennaPlan) -> Bool {
  a.interferes_with.has(b.name) or b.interferes_with.has(a.name)
}

fn places_in(plan: Plan) -> Map<Text, Place> {
  claim every name, place in result {
    place.antenna < plan.antennas.size
      and place.seat < plan.antennas[place.antenna].customers.size
      and plan.antennas[place.antenna].customers[place.seat].name == name
  }

  claim every each in plan.antennas {
    every customer in each.customers { result.has(customer.name) }
  }

  var places = Map<Text, Place>()
  for index, each in plan.antennas {
    for seat, customer in each.customers { places[customer.name] = Place { antenna: index, seat } }
  }

  places
}

pub fn Tower.place_of(self, customer: Str) -> Place? {
  claim (result is not none) == @places.has(customer)
  claim if result is some(place) { is_seat_of(@antennas, place, customer) }

  @places.get(customer)
}

// Queues a packet, which goes on the air at once if it can.
pub fn Tower.accept(edit self, place: Place, lane: Lane, packet: [u8]) {
  proved require is_seat(@antennas, place)

  // It joins the backlog of the customer in that place, and nobody else's.
  claim every index, each in @antennas {
    every seat, customer in each.customers {
      was = (old @antennas)[index].customers[seat]
      if index == place.antenna and seat == place.seat {
        is_offered(was, customer, lane, packet, @now)
      } else {
        has_same_packets(was, customer)
      }
    }
  }

  if not @antennas[place.antenna].is_busy() {
    @tallies[place.antenna] = @tally_on_waking(place.antenna)
  }

  @antennas[place.antenna].accept(place.seat, lane, packet)
  @fill_air()
}

pub fn Tower.set_link(edit self, place: Place, link: Link) {
  proved require is_seat(@antennas, place)

  // Only the customer in that place can lose packets by it.
  claim every index, each in @antennas {
    every seat, customer in each.customers {
      was = (old @antennas)[index].customers[seat]
      if index == place.antenna and seat == place.seat {
        customer.link == link and is_trimmed(was, customer)
      } else {
        identical(customer, was)
      }
    }
  }

  @antennas[place.antenna].set_link(place.seat, link)
}

pub fn Tower.set_shares(edit self, place: Place, shares: Shares) {
  proved require is_seat(@antennas, place)
  claim every index, each in @antennas {
    was = (old @antennas)[index]
    if index == place.antenna {
      is_reshared(was, each, place.seat, shares)
    } else {
      identical(each, was)
    }
  }

  @antennas[place.antenna].set_shares(place.seat, shares)
}

pub fn Tower.note_realigned(edit self, place: Place) {
  proved require is_seat(@antennas, place)

  @antennas[place.antenna].note_realigned(place.seat)
}

// Counts one of this customer's deliveries as dropped, since the system wouldn't send it on.
pub fn Tower.note_send_error(edit self, name: Str) {
  proved require @has_customer(name)
  claim @undelivered() == (old self).undelivered() + 1
  claim @places.get(name) is some(place) and every index, each in @antennas {
    every seat, customer in each.customers {
      was = (old @antennas)[index].customers[seat]
      if index == place.antenna and seat == place.seat {
        is_send_error_counted(was, customer)
      } else {
        identical(customer, was)
      }
    }
  }

  Place { antenna, seat } = @place_of(name) else never
  @antennas[antenna].note_send_error(seat)
}

// When the next bundle ends, or none if the tower is silent.
pub fn Tower.next_event(self) -> Int? {
  claim every each in @antennas {
    if each.on_air is some(bundle) { result is some(event) and event <= bundle.ends }
  }

  claim if result is some(event) {
    event >= @now and any each in @antennas { each.on_air?.ends == event }
  }

  var earliest: Int? = none
  for each in @antennas {
    if each.on_air is some(bundle) { earliest = min(earliest else bundle.ends, bundle.ends) }
  }

  earliest
}

// Runs the clock forward, and returns the packets that arrive. Each bundle starts and ends at its
// exact time, so no airtime is lost if the caller is late.
pub fn Tower.advance_to(edit self, time: Time) -> List<Delivery> {
  require time >= @now
  claim terminates
  claim @now == time and result.size + @undelivered() == (old self).undelivered()
  claim every delivery in result { @has_customer(delivery.customer) }
  claim if (old self).wastes_no_air() { keeps_deadlines(old self, self) }
  claim if (old self).wastes_no_air() and (old self).is_level() { @is_level() }

  var deliveries = List<Delivery>()
  while @next_event() is some(event) and event <= time {
    decreases (time - @now, if @next_event() == @now { 1 } else { 0 })

    // Each event ends by filling the air, which is what keeps the next from putting off a deadline.
    invariant if (old self).wastes_no_air() { @wastes_no_air() and keeps_deadlines(old self, self) }
    invariant if (old self).wastes_no_air() and (old self).is_level() { @is_level() }

    spec earlier = self
    @move_clock(event)
    for index in 0..@antennas.size {
      invariant keeps_deadlines(earlier, self) and keeps_bundles_whole(old self, self)
      invariant tallies_only_airtime(old self, self)
      invariant wakes_nobody(old self, self) and wakes_nobody(earlier, self)
      invariant deliveries.size + @undelivered() == (old self).undelivered()
      invariant every done in 0..index {
        if @antennas[done].on_air is some(bundle) { bundle.ends > @now }
      }

      deliveries.append(@finish_if_due(index))
    }

    @fill_air()
  }

  @move_clock(time)
  deliveries
}

// Lateness isn't an event of its own. A drop never lets a bundle start, so it's enough to have made
// it by the next moment at which anything happens, or anyone looks.
fn Tower.move_clock(edit self, time: Time) {
  proved require time >= @now
  proved require every each in @antennas {
    if each.on_air is some(bundle) { time <= bundle.ends }
  }

  claim terminates
  claim @now == time
    and @frame_end == old @frame_end
    and @last_frames == old @last_frames
    and @tallies == old @tallies
  claim every index, each in @antennas {
    each.on_air == (old @antennas)[index].on_air
      and each.airtime() == (old @antennas)[index].airtime()
  }

  claim if (old self).wastes_no_air() { keeps_deadlines(old self, self) }
  claim if (old self).wastes_no_air() and (old self).is_level() { @is_level() }

  for edit each in @antennas { each.advance_to(time) }

  @now = time
}

fn Tower.finish_if_due(edit self, index: Size) -> List<Delivery> {
  require index < @antennas.size
  claim result.size + @undelivered() == (old self).undelivered()
  claim every delivery in result { @has_customer(delivery.customer) }
  claim @now == old @now and if @antennas[index].on_air is some(bundle) { bundle.ends > @now }
  claim every other, each in @antennas {
    if other != index { identical(each, (old @antennas)[other]) }
  }

  bundle = @antennas[index].on_air else return []
  if bundle.ends > @now { return [] }
  is_lost = @luck.below(100) < bundle.load.link.loss
  @antennas[index].finish_bundle(is_lost)
}

// Starts every bundle that can start now.
fn Tower.fill_air(edit self) {
  claim terminates
  claim @wastes_no_air() and @now == old @now and tallies_only_airtime(old self, self)
  claim every index, each in @antennas {
    each.on_air == (old @antennas)[index].on_air
      or (each.on_air is some(bundle) and bundle.ends > @now)
  }

  claim every index, each in @antennas {
    each.customers.size == (old @antennas)[index].customers.size
      and every seat, customer in each.customers {
        has_same_packets((old @antennas)[index].customers[seat], customer)
      }
  }

  is_new_frame = not @frame_has_room() and @antennas.all(each => each.on_air is none)
  if is_new_frame { @frame_end = @now + frame_length }
  while @frame_has_room() and @next_to_send() is some(next) {
    decreases @antennas.count(each => each.on_air is none)
    invariant if not is_new_frame or @antennas.all(each => each.on_air is none) {
      @last_frames == old @last_frames
    }

    // Each bundle leaves alike antennas level.
    invariant if (old self).is_level() { @is_level() }

    // A new frame goes to just those who start it.
    invariant if is_new_frame { @is_giving_out_frame() }

    invariant line_has_moved(
      old self,
      self,
      Int(is_new_frame and @antennas.any(each => each.on_air is not none)),
    )

    // A frame's first bundle is never given away, since that's what bounds an antenna's wait.
    index = if is_new_frame { next } else { @sender_for(next) }
    spec earlier = self
    proof sender_is_fair(earlier, is_new_frame, next, index)
    if is_new_frame { @last_frames[index] = @frame_end }
    proof line_moves_up(earlier.last_frames, @last_frames, index)
    duration = @antennas[index].start_bundle(@frame_end - @now)
    @tallies[index] = totals.add(@tallies[index], duration)
    proof bundle_keeps_level(earlier, self, is_new_frame, index)
  }
}

fn Tower.frame_has_room(self) -> Bool { @frame_end - @now >= least_room }

fn Tower.next_to_send(self) -> Size? {
  claim if result is some(chosen) { chosen < @antennas.size and @may_send(chosen) }
  claim if result is none {
    every index in 0..@antennas.size { not @may_send(index) }
  }

  // A new frame goes first to whoever has gone longest without one.
  claim if result is some(chosen)
      and @antennas.all(each => each.on_air is none)
      and not @last_frames.has(@frame_end) {
    every index, each in @antennas {
      if each.is_waiting() { not is_ahead(@last_frames, index, chosen) }
    }
  }

  // Whoever holds the frame goes before any other, and of two that are alike, the one that's ahead.
  claim if result is some(chosen) {
    every index in 0..@antennas.size {
      if @may_send(index) and @last_frames[chosen] != @frame_end {
        @last_frames[index] != @frame_end
          and not (@kinds[index] == @kinds[chosen] and is_ahead(@last_frames, index, chosen))
      }
    }
  }

  var best: Size? = none
  for index in 0..@antennas.size {
    invariant if best is some(chosen) {
      chosen < index and @may_send(chosen) and every other in 0..index {
        if @may_send(other) {
          @rank(chosen) < @rank(other) or (@rank(chosen) == @rank(other) and chosen <= other)
        }
      }
    } else {
      every other in 0..index { not @may_send(other) }
    }

    if not @may_send(index) { continue }
    if best is none or (best is some(other) and @rank(index) < @rank(other)) { best = index }
  }

  best
}

// Lowest goes first: the antennas that hold this frame, then those that fit snugly beside the ones
// on the air, and then those longest without a frame. Going by age alone, a ring of six could
// settle into three pairs, where two triples fit.
fn Tower.rank(self, index: Size) -> (Bool, Bool, Int) {
  require index < @antennas.size

  (@last_frames[index] != @frame_end, not @fits_snugly(index), @last_frames[index])
}

// Whether one of the antennas that this one would silence is silenced already.
fn Tower.fits_snugly(self, index: Size) -> Bool {
  require index < @antennas.size
  claim if result { @antennas.any(each => each.on_air is not none) }
  claim result
    == any other, is_rival in @interferes[index] { is_rival and @has_rival_on_air(other) }

  for other, is_rival in @interferes[index] {
    if is_rival and @has_rival_on_air(other) { return true }
  }

  false
}

fn Tower.may_send(self, index: Size) -> Bool {
  require index < @antennas.size

  @antennas[index].is_waiting() and not @has_rival_on_air(index)
}

fn Tower.has_rival_on_air(self, index: Size) -> Bool {
  require index < @antennas.size
  claim result
    == any other, each in @antennas { @interferes[index][other] and each.on_air is not none }

  for other, is_rival in @interferes[index] {
    if is_rival and @antennas[other].on_air is not none { return true }
  }

  false
}
