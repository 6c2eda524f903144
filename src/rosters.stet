// The district's pupils: their age groups, and which school they were at on each day.
import json { Json }
import time { Date }
import ./sheets { PupilId }

// `date` is the pupil's first day at the new school.
pub data Transfer { date: Date, to: Text }

pub data Pupil {
  id: PupilId,
  name: Text,
  age_group: Text,
  // The school before any of the transfers, which may be listed in any order.
  first_school: Text,
  transfers: List<Transfer> = [],
} where are_consistent(transfers), "a pupil can't move to two schools on the same day"

fn are_consistent(transfers: [Transfer]) -> Bool {
  transfers.all(one => transfers.all(other => one.date != other.date or one.to == other.to))
}

// `age_groups` is in the order in which their tables are published.
pub data Roster { age_groups: List<Text>, pupils: List<Pupil> }
  where Set.of(age_groups).size == age_groups.size, "an age group is listed twice",
    Set.of(pupils.map(pupil => pupil.id)).size == pupils.size, "a pupil's id is listed twice",
    pupils.all(pupil => age_groups.has(pupil.age_group)), "a pupil's age group isn't listed"

pub Roster is Json

pub fn Pupil.school_on(self, day: Date) -> Text {
  // It's the school of the latest transfer up to that day, or the first school if there's none.
  claim if @transfers.all(transfer => transfer.date > day) { result == @first_school }
  claim every latest in @transfers {
    if latest.date <= day
        and @transfers.all(other => other.date <= latest.date or other.date > day) {
      result == latest.to
    }
  }

  made = @transfers.filter(transfer => transfer.date <= day)
  made.max_by(transfer => transfer.date)?.to else @first_school
}

// A transfer doesn't change which school gets the points of any earlier day.
pub proof fn a_transfer_leaves_the_past_alone(
  before: Pupil,
  after: Pupil,
  moved: Transfer,
  day: Date,
) {
  require after.first_school == before.first_school, after.transfers == before.transfers + [moved]
  require day < moved.date

  claim after.school_on(day) == before.school_on(day)
}
