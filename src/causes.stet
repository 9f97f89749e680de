// Why a complaint began.
import ./changes { Change }
import ./complaints { Complaint }
import ./shift { Record, Shift }

pub type Cause =
  | standing_water
  | left_over(name: Text)
  | first_own_water
  | changed(List<Change>)
  | boiler

// `record` is the visit in which the complaint was made.
pub fn trace_back(shift: Shift, record: Record, complaint: Complaint) -> Cause {
  portion = complaint.portion
  if portion.is_standing() { return :standing_water }
  if portion.sent_at < record.began_at() {
    sender = shift.record_at(record.shower, portion.sent_at) else panic("an empty stall drew water")
    return :left_over(sender.visit.bather.guest.name)
  }

  earlier = complaint.earlier else return :first_own_water
  if earlier.begun_at < record.began_at() { return :first_own_water }

  // A change in the tick of the earlier portion's first drop affected both portions alike.
  between = changes.during(shift.records, earlier.begun_at + 1, portion.sent_at)
  if between.is_empty() { return :boiler }
  own = between.filter(change => change.shower == record.shower)
  :changed(own + between.filter(change => change.shower != record.shower))
}
