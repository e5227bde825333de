// A lane's shortlist: the pairings that can be built along with the other finished lanes, and that
// give the notebook's readings. It works from an Evidence, and so can't see the builder's train.
import ./dial { Marks, Notches }
import ./evidence { Evidence, Note }
import ./fraction { Fraction }
import ./game { Game }
import ./level { Dial, Lane, Level }
import ./pairing { Pairing, Stock, others_are_part_of }
import ./puzzle
import ./train { Train }

// The ratio of up to two lanes, which is small enough that no sum here can overflow.
type Product = Fraction where -1600 <= it.top <= 1600 and it.bottom <= 1600

// A reading that a lane has to give. `given` is the product of the other finished lanes that lead
// to the dial, and `partner` is an unfinished one that does.
data Demand { given: Product, partner: Lane?, notches: Notches, mark: Int }

pub fn shortlist(seen: Evidence, lane: Lane) -> List<Pairing> {
  claim every own: Pairing { result.has(own) == belongs(seen, lane, own) }
  claim every at in 1..result.size { not comes_before(result[at], result[at - 1]) }

  marks = seen.level.marks
  stock = Stock.left_for(lane, seen.built, seen.tray, seen.level)
  buildable = stock.pairings()
  demands = demands_on(seen, lane)
  alone = with_partner(demands, none)
  var found = buildable.filter(own => meets(alone, own.ratio(), marks))
  lanes = seen.level.lanes()
  for done, partner in lanes {
    invariant every own: Pairing {
      found.has(own)
        == (stock.has(own)
          and meets(alone, own.ratio(), marks)
          and every earlier in lanes[..done] { has_a_partner(seen, lane, own, earlier) })
    }

    shared = with_partner(demands, partner)
    if shared.is_empty() { continue }
    found.retain(own => buildable.any(other => meet_together(shared, own, other, stock, marks)))
  }

  found.sort_with(comes_before)
  found
}

// A pairing can be built, meets the demands that are on it alone, and meets the rest with some
// pairing for each unfinished lane, which is tried by itself.
spec fn belongs(seen: Evidence, lane: Lane, own: Pairing) -> Bool {
  Stock.left_for(lane, seen.built, seen.tray, seen.level).has(own)
    and meets(with_partner(demands_on(seen, lane), none), own.ratio(), seen.level.marks)
    and every partner in seen.level.lanes() { has_a_partner(seen, lane, own, partner) }
}

spec fn has_a_partner(seen: Evidence, lane: Lane, own: Pairing, partner: Lane) -> Bool {
  stock = Stock.left_for(lane, seen.built, seen.tray, seen.level)
  shared = with_partner(demands_on(seen, lane), partner)
  shared.is_empty() or any other: Pairing {
    stock.has(other) and meet_together(shared, own, other, stock, seen.level.marks)
  }
}

fn demands_on(seen: Evidence, lane: Lane) -> List<Demand> {
  seen.notes.filter_map(note => demand_of(seen, lane, note))
}

fn with_partner(demands: [Demand], partner: Lane?) -> List<Demand> {
  demands.filter(demand => demand.partner == partner)
}

fn comes_before(a: Pairing, b: Pairing) -> Bool {
  if a.ratio().equals(b.ratio()) { a.driver < b.driver } else { a.ratio().is_below(b.ratio()) }
}

// What a run asks of a lane, or none if it doesn't bear on it.
fn demand_of(seen: Evidence, lane: Lane, note: Note) -> Demand? {
  (setting, notches) = (note.run.setting, note.run.notches)
  if not note.run.bears_on(lane, seen.built) { return none }
  if lane is :front(_) {
    return Demand { given: Fraction(1, 1), partner: none, notches, mark: note.middle }
  }

  front = try seen.built.lane_ratio(:front(setting.front))
  demand = Demand { given: front, partner: none, notches, mark: note.road }
  if not seen.level.has_final_drive { return demand }
  third: Lane = if lane == :final_drive { :rear(setting.rear) } else { :final_drive }
  match seen.built.lane_ratio(third) {
    some(ratio) => Demand { ..demand, given: front.times(ratio) }
    none => Demand { ..demand, partner: third }
  }
}

fn meet_together(
  demands: [Demand],
  own: Pairing,
  other: Pairing,
  stock: Stock,
  marks: Marks,
) -> Bool {
  stock.has_both(own, other) and meets(demands, own.ratio().times(other.ratio()), marks)
}

fn meets(demands: [Demand], ratio: Product, marks: Marks) -> Bool {
  claim never panics

  demands.all(demand => demand.is_met_by(ratio, marks))
}

fn Demand.is_met_by(self, ratio: Product, marks: Marks) -> Bool {
  claim never panics

  dial.mark_after(@given.times(ratio), @notches, marks) == @mark
}

// If the player's other finished lanes are part of a winning train, that train's pairing for this
// lane is on the shortlist.
pub proof fn a_winning_pairing_is_listed(played: Game, lane: Lane, winner: Train) {
  require played.box.level.has_lane(lane) and others_are_part_of(winner, played.built, lane)
  require winner.is_from(played.box.tray, played.box.level) and winner.is_complete(played.box.level)
  require played.box.is_matched_by(winner)
  claim if shortlist(Evidence.of(played), lane) returns found {
    Pairing.of(winner, lane) is some(own) and found.has(own)
  }

  seen = Evidence.of(played)
  prove every run in played.runs {
    every which: Dial {
      played.box.prediction(winner, run, which) == played.box.reading(run, which)
    }
  } by {
    puzzle.a_match_agrees_with_every_run(played.box, winner, run, :middle)

    // A front lane needs the middle dial's readings, and any other lane the road dial's.
    puzzle.a_match_agrees_with_every_run(played.box, winner, run, :road)
  }

  prove every note in seen.notes { gives(winner, seen.level, note) }
  a_fitting_pairing_belongs(seen, lane, winner)
}

// A shortlist knows only the tray, the notebook and the player's train.
pub proof fn alike_games_have_the_same_shortlists(a: Game, b: Game, lane: Lane) {
  require a.box.level == b.box.level and a.box.tray == b.box.tray and a.runs == b.runs
  require every run in a.runs {
    every which: Dial { a.box.reading(run, which) == b.box.reading(run, which) }
  }

  require identical(a.built, b.built)
  claim if shortlist(Evidence.of(a), lane) returns ours {
    if shortlist(Evidence.of(b), lane) returns theirs { ours == theirs }
  }
}

// A train would have given both of a note's readings.
spec fn gives(whole: Train, level: Level, note: Note) -> Bool {
  level.allows(note.run.setting)
    and whole.ratio(level, note.run.setting, :middle) is some(middle)
    and whole.ratio(level, note.run.setting, :road) is some(road)
    and dial.mark_after(middle, note.run.notches, level.marks) == note.middle
    and dial.mark_after(road, note.run.notches, level.marks) == note.road
}

// A train meets a demand with its pairing for the lane, and its pairing for any partner.
spec fn is_met_in(demand: Demand, whole: Train, seen: Evidence, lane: Lane) -> Bool {
  own = Pairing.of(whole, lane) else return false
  partner = demand.partner else return demand.is_met_by(own.ratio(), seen.level.marks)
  partner != lane
    and not seen.built.has_pair(partner)
    and Pairing.of(whole, partner) is some(other)
    and demand.is_met_by(own.ratio().times(other.ratio()), seen.level.marks)
}

proof fn a_fitting_pairing_belongs(seen: Evidence, lane: Lane, whole: Train) {
  require seen.level.has_lane(lane) and others_are_part_of(whole, seen.built, lane)
  require whole.is_from(seen.tray, seen.level) and whole.is_complete(seen.level)
  require every note in seen.notes { gives(whole, seen.level, note) }
  claim Pairing.of(whole, lane) is some(own) and belongs(seen, lane, own)

  prove every note in seen.notes {
    if demand_of(seen, lane, note) is some(demand) { is_met_in(demand, whole, seen, lane) }
  } by {
    a_demand_is_met(seen, lane, whole, note)
  }

  prove every demand in demands_on(seen, lane) { is_met_in(demand, whole, seen, lane) }

  pairing.the_rest_is_in_stock(whole, seen.built, lane, lane, seen.tray, seen.level)
  own = Pairing.of(whole, lane) else return
  prove every partner in seen.level.lanes() { has_a_partner(seen, lane, own, partner) } by {
    shared = with_partner(demands_on(seen, lane), partner)
    if shared.size > 0 and Pairing.of(whole, partner) is some(other) {
      prove is_met_in(shared[0], whole, seen, lane)
      pairing.the_rest_is_in_stock(whole, seen.built, lane, partner, seen.tray, seen.level)
      prove meet_together(
        shared,
        own,
        other,
        Stock.left_for(lane, seen.built, seen.tray, seen.level),
        seen.level.marks,
      )
    }
  }
}

proof fn a_demand_is_met(seen: Evidence, lane: Lane, whole: Train, note: Note) {
  require seen.level.has_lane(lane) and others_are_part_of(whole, seen.built, lane)
  require gives(whole, seen.level, note)
  claim if demand_of(seen, lane, note) is some(demand) { is_met_in(demand, whole, seen, lane) }

  prove every it: Lane {
    it == lane or not seen.built.has_pair(it) or seen.built.lane_ratio(it) == whole.lane_ratio(it)
  }

  demand = demand_of(seen, lane, note) else return
  own = whole.lane_ratio(lane) else return
  rest = if demand.partner is some(partner) and whole.lane_ratio(partner) is some(other) {
    own.times(other)
  } else {
    own
  }

  prove whole.ratio(seen.level, note.run.setting, if lane is :front(_) { :middle } else { :road })
    == demand.given.times(rest)
}
