// Where a bather's complaints began. Here `at` counts the ticks of the visit, from 0.
import ./bather { Reaction }
import ./shower { Visit }
import ./water { Portion }

// `earlier` is the portion that they felt before this one, even if they were dry in between.
pub data Complaint { grade: Reaction, portion: Portion, earlier: Portion? }

// They felt this portion at some tick before `at`, and no other since.
spec fn was_felt_last(visit: Visit, at: Int, portion: Portion?) -> Bool {
  if portion is none {
    every tick in 0..at { visit.samples[tick].felt is none }
  } else {
    any tick in 0..at {
      visit.samples[tick].felt == portion
        and every later in tick + 1..at { visit.samples[later].felt is none }
    }
  }
}

pub fn beginning_at(visit: Visit, at: Size) -> Complaint? {
  require at < visit.samples.size

  spec felt = visit.samples[at].felt
  spec bather = visit.bather.guest
  claim if result is some(complaint) {
    felt == complaint.portion
      and complaint.grade == bather.grade(complaint.portion.temperature)
      and was_felt_last(visit, at, complaint.earlier)
  }

  // One begins just when the portion is outside their range, and in another grade than the last.
  claim every last: Portion? {
    if was_felt_last(visit, at, last) {
      (result is not none)
        == (felt is some(now)
          and bather.grade(now.temperature) is not :content
          and not (last is some(before)
            and bather.grade(before.temperature) == bather.grade(now.temperature)))
    }
  }

  portion = try visit.samples[at].felt
  earlier = visit.samples[..at].last_where(sample => sample.felt is not none)?.felt
  guest = visit.bather.guest
  grade = guest.grade(portion.temperature)
  if grade is :content { return none }
  if earlier is some(before) and guest.grade(before.temperature) == grade { return none }
  Complaint { grade, portion, earlier }
}

// Where the first complaint from this tick on begins.
pub fn first_from(visit: Visit, start: Size) -> Size? {
  for at in start..visit.samples.size {
    if beginning_at(visit, at) is not none { return at }
  }

  none
}

// Where the last complaint before this tick begins.
pub fn last_before(visit: Visit, end: Size) -> Size? {
  require end <= visit.samples.size

  for at in reverse 0..end {
    if beginning_at(visit, at) is not none { return at }
  }

  none
}
