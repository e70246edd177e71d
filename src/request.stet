// What the caller sends. Shifts and people are referred to by their positions in the request.

// The limit on times and lengths, which is about 4,000 years. It keeps every sum from overflowing.
const minute_limit = 2_147_483_647

// A time, in minutes from any origin that the whole request shares. The clock mustn't jump, so use
// UTC in a week when daylight saving time begins or ends.
pub type Time = Int where -minute_limit <= it <= minute_limit

// A length of time.
pub type Minutes = Int where 0 <= it <= minute_limit

// How much people dislike a shift, in points on the caller's own scale. An ordinary shift has none.
pub type Unpopularity = Int where 0 <= it <= 2_147_483_647

pub type Headcount = Int where 0 <= it

// The time from `start` up to `end`, which isn't included.
pub data Span { start: Time, end: Time } where start < end

pub fn Span.minutes(self) -> Int { @end - @start }

pub data Shift {
  // This is only used in explanations.
  name: Text,
  time: Span,
  // Each person on the shift needs all of these.
  skills: List<Text> = [],
  people_needed: Headcount = 1,
  unpopularity: Unpopularity = 0,
}

// A shift from a recent roster.
pub data PastShift { time: Span, unpopularity: Unpopularity = 0 }

pub data Person {
  // This is only used in explanations.
  name: Text,
  skills: List<Text> = [],
  // When they can work. The spans may touch or overlap, and be in any order.
  availability: List<Span>,
  // How long they should work this week.
  contracted_minutes: Minutes,
  // How long they may work this week.
  max_minutes: Minutes,
  // The least time between the end of one of their shifts and the start of the next.
  rest_minutes: Minutes,
  // These count toward their rest and their share of unpopular shifts, but not this week's hours.
  history: List<PastShift> = [],
  // An agency worker is only called in as a last resort. Anyone else is one of the store's own.
  is_agency: Bool = false,
}

// One person on one shift.
pub data Assignment { shift: Size, person: Size }

pub data Request {
  shifts: List<Shift>,
  staff: List<Person>,
  fixed: List<Assignment> = [],
  // The roster that's being revised, in any order. One that's repeated or also fixed counts once.
  published: List<Assignment> = [],
  // A shift that starts before this is closed. It keeps its fixed and published people, and gets
  // nobody else.
  cutoff: Time? = none,
}
