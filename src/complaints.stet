// Where a bather's complaints began, as offsets in their visit.
import ./bather { Reaction }
import ./shower { Visit }
import ./water { Portion }

// `earlier` is the portion that they felt before this one, even if they were dry in between.
pub data Complaint { grade: Reaction, portion: Portion, earlier: Portion? }

// They felt this portion at some time before `offset`, and no other since.
spec fn was_felt_last(visit: Visit, offset: Int, portion: Portion?) -> Bool {
  if portion is none {
    every earlier in 0..offset { visit.samples[earlier].felt is none }
  } else {
    any earlier in 0..offset {
      visit.samples[earlier].felt == portion
        and every later in earlier + 1..offset { visit.samples[later].felt is none }
    }
  }
}

pub fn beginning_at(visit: Visit, offset: Size) -> Complaint? {
  require offset < visit.samples.size

  spec felt = visit.samples[offset].felt
  spec guest = visit.bather.guest
  claim if result is some(complaint) {
    felt == complaint.portion
      and complaint.grade == guest.grade(complaint.portion.temperature)
      and was_felt_last(visit, offset, complaint.earlier)
  }

  // One begins just when the portion is outside their range, and in another grade than the last.
  claim every last: Portion? {
    if was_felt_last(visit, offset, last) {
      (result is not none)
        == (felt is some(now)
          and guest.grade(now.temperature) is not :content
          and not (last is some(before)
            and guest.grade(before.temperature) == guest.grade(now.temperature)))
    }
  }

  portion = try visit.samples[offset].felt
  earlier = visit.samples[..offset].last_where(sample => sample.felt is not none)?.felt
  grade = visit.bather.guest.grade(portion.temperature)
  if grade is :content { return none }
  if earlier is some(before) and visit.bather.guest.grade(before.temperature) == grade {
    return none
  }

  Complaint { grade, portion, earlier }
}

// Where the first complaint from this offset on begins.
pub fn first_from(visit: Visit, start: Size) -> Size? {
  for offset in start..visit.samples.size {
    if beginning_at(visit, offset) is not none { return offset }
  }

  none
}

// Where the last complaint before this offset begins.
pub fn last_before(visit: Visit, end: Size) -> Size? {
  require end <= visit.samples.size

  for offset in reverse 0..end {
    if beginning_at(visit, offset) is not none { return offset }
  }

  none
}
