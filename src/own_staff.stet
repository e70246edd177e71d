// Decides whether to build a roster from the store's own staff alone, before calling on agency
// workers.

import ./promises
import ./schedule { Schedule }

// With nothing published, and nothing fixed for an agency worker, this may only return false if no
// roster of the store's own staff could fill every place.
pub fn are_worth_trying(schedule: Schedule) -> Bool {
  claim if result {
    every each in schedule.listed { not promises.is_agency(schedule.request, each.person) }
  }

  if not schedule.request.published.is_empty() { return false }
  not schedule.assignments().any(each => schedule.is_agency(each.person))
}
