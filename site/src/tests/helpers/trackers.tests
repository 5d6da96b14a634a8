// What the generated tests draw their trackers from.

// How often a tracker reports.
pub table Pace | seconds: Int {
  minute       | 60
  quick        | 10
  brisk        | 30
  slow         | 120
  rapid        | 3
  drowsy       | 300
}

// These are the first four, which aren't thinned, and whose dropout limit is under the highest.
pub type UsualPace = Pace where it is :minute | :quick | :brisk | :slow

// How many seconds out of step a tracker is. Every pace divides 600.
pub type Beat = Int where 0 <= it < 600

// In degrees clockwise from north.
pub type Bearing = Int where 0 <= it < 360

pub data Tracker { pace: UsualPace, beat: Beat = 0 }

// The time of its first fix at or after 0.
pub fn Tracker.lag(self) -> Int { @beat % @pace.seconds }

// That first fix is number 0.
pub fn Tracker.time_of(self, fix: Int) -> Int { @lag() + fix * @pace.seconds }
