// What happened at the stalls that could affect the water, as the records of the visits tell it.
// An empty stall has no record, so a turn there is never a change.
import ./roster { ShowerIndex }
import ./shift { Record }
import ./shower { Valves }

pub type Event = arrival(name: Text) | departure(name: Text) | turn(before: Valves, after: Valves)

// `tick` is the first of the shift's ticks whose water it affects.
pub data Change { tick: Int, shower: ShowerIndex, event: Event }

// The changes from one of the shift's ticks to another, inclusive, by time and then by shower.
pub fn during(records: [Record], first: Int, last: Int) -> List<Change> {
  var found = List<Change>()
  for record in records {
    for tick in first..last + 1 {
      if event_at(record, tick) is some(event) {
        found.push(Change { tick, shower: record.shower, event })
      }
    }
  }

  found.sorted_by(change => (change.tick, change.shower))
}

fn event_at(record: Record, tick: Int) -> Event? {
  name = record.visit.bather.guest.name
  match (record.valves_at(tick - 1), record.valves_at(tick)) {
    (none, some(after)) if after.is_open() => Event.arrival(name)
    (some(before), none) if before.is_open() => Event.departure(name)
    (some(before), some(after)) if before != after => Event.turn(before, after)
    else => none
  }
}
