// Why a complaint began.
import ./changes { Change }
import ./complaints { Complaint }
import ./shift { Record, Shift }

pub type Cause =
  | standing_water
  | left_over(name: Text)
  | first_own_water
  | changed(List<Change>)
  | boiler

// `record` is the visit in which the complaint was made.
pub fn trace_back(shift: Shift, record: Record, complaint: Complaint) -> Cause {
  spec sent_at = complaint.portion.sent_at
  spec came_at = record.ended_at + 1 - record.visit.samples.size

  // **Never blamed** on anything after the water left, or on a turn at an empty stall.
  claim if result is :changed(blamed) {
    every change in blamed {
      change.tick <= sent_at and any each in shift.records { change.is_in(each) }
    }
  }

  // Leftovers are from the bather who had this stall as their last drop left.
  claim if result is :left_over(name) {
    any each in shift.records {
      each.shower == record.shower
        and each.visit.bather.guest.name == name
        and each.ended_at - each.visit.samples.size < sent_at <= each.ended_at
    }
  }

  claim (result is :standing_water) == (sent_at == 0)
  claim (result is :left_over(_)) == (0 < sent_at < came_at)
  claim (result is :changed(_) | :boiler)
    == (0 < sent_at
      and came_at <= sent_at
      and complaint.earlier is some(before)
      and came_at <= before.begun_at)

  // Those two go by all the changes since the earlier portion's first drop, and no others. So the
  // boiler is blamed only if there's none.
  claim if complaint.earlier is some(before) and result is :changed(blamed) {
    not blamed.is_empty() and every change in blamed { before.begun_at < change.tick }
  }

  claim every change: Change {
    if complaint.earlier is some(before)
        and before.begun_at < change.tick <= sent_at
        and any each in shift.records { change.is_in(each) } {
      result is not :boiler and if result is :changed(blamed) { blamed.has(change) }
    }
  }

  portion = complaint.portion
  if portion.is_standing() { return :standing_water }
  if record.sending_offset(portion) is none {
    sender = shift.sender_of(record.shower, portion)
    return :left_over(sender.visit.bather.guest.name)
  }

  earlier = complaint.earlier else return :first_own_water
  if earlier.begun_at < record.began_at() { return :first_own_water }

  // A change in the tick of the earlier portion's first drop affected both portions alike.
  between = changes.during(shift.records, earlier.begun_at + 1, portion.sent_at)
  if between.is_empty() { return :boiler }
  own = between.filter(change => change.shower == record.shower)
  :changed(own + between.filter(change => change.shower != record.shower))
}
