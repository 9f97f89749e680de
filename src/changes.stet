// What happened at the stalls that could affect the water, as the records of the visits tell it.
// An empty stall has no record, so a turn there is never a change.
import ./roster { ShowerIndex }
import ./shift { Record }
import ./shower { Valves }

pub type Event = arrival(name: Text) | departure(name: Text) | turn(before: Valves, after: Valves)

// `tick` is the first tick whose water it affects.
pub data Change { tick: Int, shower: ShowerIndex, event: Event }

// The record tells of this change. A turn is between two ticks of the visit, so the stall was
// in use.
pub spec fn Change.is_in(self, record: Record) -> Bool {
  (samples, name) = (record.visit.samples, record.visit.bather.guest.name)
  offset = @tick - (record.ended_at + 1 - samples.size)
  @shower == record.shower and samples.size > 0 and match @event {
    :arrival(who) => who == name and offset == 0 and has_flow(samples[offset].valves)
    :departure(who) =>
      who == name and offset == samples.size and has_flow(samples[offset - 1].valves)
    :turn(before, after) => 0 < offset < samples.size
      and before == samples[offset - 1].valves
      and after == samples[offset].valves
      and before != after
  }
}

spec fn has_flow(valves: Valves) -> Bool { valves.hot + valves.cold > 0 }

// The changes from one tick to another, inclusive, by time and then by shower.
pub fn during(records: [Record], first: Int, last: Int) -> List<Change> {
  // None is made up, and none is missed.
  claim every change in result {
    first <= change.tick <= last and any record in records { change.is_in(record) }
  }

  claim every change: Change {
    every record in records {
      if first <= change.tick <= last and change.is_in(record) { result.has(change) }
    }
  }

  var found = List<Change>()
  for record in records {
    for tick in first..last + 1 {
      if event_at(record, tick) is some(event) {
        found.push(Change { tick, shower: record.shower, event })
      }
    }
  }

  found.sorted_by(change => (change.tick, change.shower))
}

fn event_at(record: Record, tick: Int) -> Event? {
  claim every event: Event {
    (result == event) == Change { tick, shower: record.shower, event }.is_in(record)
  }

  name = record.visit.bather.guest.name
  match (record.valves_at(tick - 1), record.valves_at(tick)) {
    (none, some(after)) if after.is_open() => Event.arrival(name)
    (some(before), none) if before.is_open() => Event.departure(name)
    (some(before), some(after)) if before != after => Event.turn(before, after)
    else => none
  }
}
