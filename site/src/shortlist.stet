// A lane's shortlist: the pairings that can be built along with the other finished lanes, and that
// give the notebook's readings. It works from an Evidence, and so can't see the builder's train.
import ./dial { Marks, Notches }
import ./fraction { Fraction }
import ./level { Lane, Level, Setting }
import ./pairing { Pairing, Stock }
import ./rival { Evidence, Note }

// A reading that a lane has to give. `given` is the product of the other finished lanes that lead
// to the dial, and `partner` is an unfinished one that does.
data Demand { given: Fraction, partner: Lane?, notches: Notches, mark: Int }

pub fn shortlist(seen: Evidence, lane: Lane) -> List<Pairing> {
  (level, marks) = (seen.level, seen.level.marks)
  stock = Stock.left_for(lane, seen.built, seen.tray, level)
  buildable = stock.pairings()
  demands = seen.notes.filter_map(note => demand_of(seen, lane, note))

  alone = demands.filter(demand => demand.partner is none)
  var found = buildable.filter(own => meets(alone, own.ratio(), marks))
  for partner in level.lanes() {
    shared = demands.filter(demand => demand.partner == partner)
    if shared.is_empty() { continue }
    found.retain(
      own => buildable.any(
        other => stock.has_both(own, other)
          and meets(shared, own.ratio().times(other.ratio()), marks)
      )
    )
  }

  found.sort_with(comes_before)
  found
}

fn comes_before(a: Pairing, b: Pairing) -> Bool {
  if a.ratio().equals(b.ratio()) { a.driver < b.driver } else { a.ratio().is_below(b.ratio()) }
}

// What a run asks of a lane, or none if it doesn't bear on it.
fn demand_of(seen: Evidence, lane: Lane, note: Note) -> Demand? {
  (setting, notches) = (note.run.setting, note.run.notches)
  if not note.run.bears_on(lane, seen.built) { return none }
  if lane is :front(_) {
    return Demand { given: Fraction(1, 1), partner: none, notches, mark: note.middle }
  }

  front = try seen.built.lane_ratio(:front(setting.front))
  demand = Demand { given: front, partner: none, notches, mark: note.road }
  if not seen.level.has_final_drive { return demand }
  third: Lane = if lane == :final_drive { :rear(setting.rear) } else { :final_drive }
  match seen.built.lane_ratio(third) {
    some(ratio) => Demand { ..demand, given: front.times(ratio) }
    none => Demand { ..demand, partner: third }
  }
}

fn meets(demands: [Demand], ratio: Fraction, marks: Marks) -> Bool {
  demands.all(it => dial.mark_after(it.given.times(ratio), it.notches, marks) == it.mark)
}
