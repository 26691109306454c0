// Who stands where on the ledge, at each stop of the loop.
//
// Birds are numbered in the order of their turns at the edge. Slots are numbered from the edge, so
// slot 0 is the one that nobody wants.
import random

pub const stops_per_turn = 3

// How often `shuffled` tries to move a swap, for each pair of birds.
const tries_per_pair = 12

// There's a color and an excuse for each of 16 birds.
pub type HeadCount = Int where 2 <= it <= 16, "a colony has from 2 to 16 penguins"

// Each bird's slot at one stop.
pub type Lineup = List<Int>

pub type Timetable { pub readonly head_count: HeadCount, pub readonly stops: List<Lineup> }
  claim @stops.size == stops_per_turn * @head_count
  // Every bird has a slot to itself.
  claim every lineup in @stops { is_queue(lineup, @head_count) }
  // A bird is at the edge for its own turn, and at no other time.
  claim every stop, lineup in @stops { has_at_edge(lineup, stop / stops_per_turn) }
  // Each stop leads to the next by swaps, and the last leads to the first in the same way.
  claim every stop in 1..@stops.size { is_shuffle(@stops[stop - 1], @stops[stop]) }
  claim is_shuffle(@stops[@stops.size - 1], @stops[0])

spec fn is_queue(lineup: [Int], head_count: Int) -> Bool {
  lineup.size == head_count
    and (every slot in lineup { 0 <= slot < head_count })
    and every a in 0..lineup.size {
      every b in 0..lineup.size { a == b or lineup[a] != lineup[b] }
    }
}

spec fn has_at_edge(lineup: [Int], leader: Int) -> Bool {
  every bird in 0..lineup.size { (lineup[bird] == 0) == (bird == leader) }
}

// Nobody moves more than one slot, and whoever takes a bird's slot gives that bird its own.
spec fn is_shuffle(before: [Int], after: [Int]) -> Bool {
  before.size == after.size
    and (every bird in 0..before.size { -1 <= after[bird] - before[bird] <= 1 })
    and every a in 0..before.size {
      every b in 0..before.size {
        if after[a] == before[b] { after[b] == before[a] }
      }
    }
}

// Every bird runs the same course, a turn apart. It waits out its turn, flees to the back at a slot
// for each stop, and is nudged forward again at half that speed.
fn regular_slot(head_count: HeadCount, stop: Int, bird: Int) -> Int {
  period = stops_per_turn * head_count
  since_turn = stop - stops_per_turn * bird
  phase = if since_turn < 0 { since_turn + period } else { since_turn }
  min(max(phase - (stops_per_turn - 1), 0), (period - phase + 1) / 2)
}

fn Timetable.regular(head_count: HeadCount) -> Timetable {
  claim result.head_count == head_count

  stops = List.filled_by(
    stops_per_turn * head_count,
    stop => List.filled_by(head_count, bird => regular_slot(head_count, stop, bird)),
  )
  Timetable { head_count, stops }
}

// Starts from the regular timetable, and moves its swaps about, so that each seed has its own map.
pub fn Timetable.shuffled(head_count: HeadCount, edit rng: random.Rng) -> Timetable {
  claim result.head_count == head_count

  var timetable = Timetable.regular(head_count)
  for _ in 0..tries_per_pair * head_count * head_count {
    a = rng.below(head_count)
    b = rng.below(head_count)
    if a != b { timetable.move_a_swap(a, b, edit rng) }
  }

  timetable
}

// Has two birds put off one of their swaps, or bring it forward, to another time when they stand
// side by side. Nothing changes if that would give one of them the other's turn at the edge.
fn Timetable.move_a_swap(edit self, a: Int, b: Int, edit rng: random.Rng) {
  require 0 <= a < @head_count, 0 <= b < @head_count
  claim @head_count == old @head_count

  var swaps = List<Int>(), pauses = List<Int>()
  for stop, before in @stops {
    after = @stops[@next_stop(stop)]
    if not are_partners(before, after, a, b) { continue }
    if before[a] == after[a] { pauses.push(stop) } else { swaps.push(stop) }
  }

  swap = rng.choice(swaps) else return
  pause = rng.choice(pauses) else return
  @trade_courses(a, b, min(swap, pause), max(swap, pause))
}

// Whether two birds are side by side, and either swap with each other or both stay put.
fn are_partners(before: [Int], after: [Int], a: Int, b: Int) -> Bool {
  (before[a] - before[b]).abs() == 1
    and min(before[a], before[b]) == min(after[a], after[b])
    and max(before[a], before[b]) == max(after[a], after[b])
}

// Gives each of two birds the other's slots, after the stop `from` and up to the stop `to`.
fn Timetable.trade_courses(edit self, a: Int, b: Int, from: Int, to: Int) {
  require 0 <= a < @head_count, 0 <= b < @head_count, 0 <= from < to < @stops.size
  require are_partners(@stops[from], @stops[from + 1], a, b)
  require are_partners(@stops[to], @stops[@next_stop(to)], a, b)
  claim @head_count == old @head_count

  for stop in from + 1..to + 1 {
    if @stops[stop][a] == 0 or @stops[stop][b] == 0 { return }
  }

  @stops = List.filled_by(@stops.size, stop => if from < stop <= to {
    traded(@stops[stop], a, b)
  } else {
    @stops[stop]
  })
}

fn traded(take lineup: Lineup, a: Int, b: Int) -> Lineup {
  lineup.swap(a, b)
  lineup
}

// The stop after the last one is the first.
pub fn Timetable.next_stop(self, stop: Int) -> Int {
  if stop == @stops.size - 1 { 0 } else { stop + 1 }
}

pub proof fn everyone_is_at_the_edge_equally_long(timetable: Timetable, bird: Int) {
  require 0 <= bird < timetable.head_count
  claim timetable.stops.count(lineup => lineup[bird] == 0) == stops_per_turn

  stops_at_edge_so_far(timetable, bird, timetable.stops.size)
}

proof fn stops_at_edge_so_far(timetable: Timetable, bird: Int, end: Int) {
  require 0 <= bird < timetable.head_count, 0 <= end <= timetable.stops.size
  claim timetable.stops[..end].count(lineup => lineup[bird] == 0)
    == min(max(end - stops_per_turn * bird, 0), stops_per_turn)

  if end > 0 { stops_at_edge_so_far(timetable, bird, end - 1) }
}
