// Where a bather's complaints began. Here `at` counts the ticks of the visit, from 0.
import ./bather { Reaction }
import ./shower { Visit }
import ./water { Portion }

// `earlier` is the portion that they felt before this one, even if they were dry in between.
pub data Complaint { grade: Reaction, portion: Portion, earlier: Portion? }

pub fn beginning_at(visit: Visit, at: Size) -> Complaint? {
  require at < visit.samples.size

  portion = try visit.samples[at].felt
  earlier = visit.samples[..at].last_where(sample => sample.felt is not none)?.felt
  guest = visit.bather.guest
  grade = guest.grade(portion.temperature)
  if grade is :content { return none }
  if earlier is some(before) and guest.grade(before.temperature) == grade { return none }
  Complaint { grade, portion, earlier }
}

// Where the first complaint from this tick on begins.
pub fn first_from(visit: Visit, start: Size) -> Size? {
  for at in start..visit.samples.size {
    if beginning_at(visit, at) is not none { return at }
  }

  none
}

// Where the last complaint before this tick begins.
pub fn last_before(visit: Visit, end: Size) -> Size? {
  require end <= visit.samples.size

  for at in reverse 0..end {
    if beginning_at(visit, at) is not none { return at }
  }

  none
}
