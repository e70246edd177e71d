// Why a revision drops one assignment at most, whenever handing one over would do.

part of handover

// The roster has no gap, and lacks at most one of the fixed and published assignments. That's said
// in terms of its badness, so that it still holds after any change for the better.
pub spec fn is_small_change(request: Request, listed: [Assignment]) -> Bool {
  found = badness.of(request, listed)
  found.empty_shifts == 0 and found.open_places == 0 and found.new_work <= places_left(request)
}

// How many places are open if all but one of the fixed and published assignments are kept.
spec fn places_left(request: Request) -> Int {
  badness.of(request, promises.bookings(request)).open_places + 1
}

// The list has only fixed and published assignments, and `left_out` has the rest of them.
spec fn is_split(request: Request, listed: [Assignment], left_out: [Assignment]) -> Bool {
  every each: Assignment {
    if promises.exists(request, each) and promises.is_booked(request, each) {
      listed.count_of(each) + left_out.count_of(each) == 1
    } else {
      not listed.has(each) and not left_out.has(each)
    }
  }
}

// The list has every fixed and published assignment apart from `lost`, and nothing else.
spec fn is_all_but(request: Request, listed: [Assignment], lost: Assignment) -> Bool {
  every each: Assignment {
    listed.count_of(each) == Int(promises.is_booked(request, each) and each != lost)
  }
}

spec fn can_be_lost(request: Request, lost: Assignment) -> Bool {
  opaque

  any colleague: Size { promises.could_hand_over(request, lost, colleague) }
}

// Any of the other fixed and published assignments keep the rules together.
proof fn the_others_fit(request: Request, lost: Assignment, listed: [Assignment]) {
  spec are_others = every each: Assignment {
    listed.count_of(each) <= Int(promises.is_booked(request, each) and each != lost)
  }

  claim if can_be_lost(request, lost) and are_others { promises.keeps_rules(request, listed) }

  prove every colleague: Size {
    if promises.could_hand_over(request, lost, colleague) and are_others {
      promises.keeps_rules(request, listed)
    }
  } by {
    thinning(request, promises.handed_over(request, lost, colleague), listed)
  }
}

// Such an assignment can be moved, and every fixed or published one names a shift and a person.
proof fn all_exist(request: Request, lost: Assignment) {
  claim if can_be_lost(request, lost) {
    request.published.has(lost)
      and not request.fixed.has(lost)
      and not promises.is_closed(request, lost.shift)
      and every each: Assignment {
        if promises.is_booked(request, each) { promises.exists(request, each) }
      }
  }
}

// With all of the others in place, either there's no gap, or the colleague can fill the only one.
proof fn handing_over(request: Request, lost: Assignment, colleague: Size, listed: [Assignment]) {
  spec taken = Assignment { shift: lost.shift, person: colleague }
  spec found = badness.of(request, listed)

  require promises.could_hand_over(request, lost, colleague), is_all_but(request, listed, lost)

  claim found.new_work == 0 and found.open_places == places_left(request)
  claim found.open_places == 0
    or (found.open_places == 1 and promises.keeps_rules(request, listed + [taken]))

  handed = promises.handed_over(request, lost, colleague)
  rest = promises.bookings(request).filter(each => each != lost)
  prove every each: Assignment { rest.has(each) == listed.has(each) }
  prove every each: Assignment {
    handed.count_of(each) == Int(listed.has(each) or each == taken)
  }

  prove every each in listed { promises.is_booked(request, each) }
  badness.of_cover(request, handed)
  badness.of_bookings(request, listed)
  badness.of_one_more(request, listed, promises.bookings(request), lost)
  if listed.has(taken) {
    badness.ignores_order(request, listed, handed)
  } else {
    prove every each: Assignment { handed.count_of(each) == (listed + [taken]).count_of(each) }
    reordering(request, handed, listed + [taken])
    badness.of_one_more(request, listed, handed, taken)
  }
}

// The same, without naming the colleague.
proof fn one_place_at_most(schedule: Schedule, lost: Assignment) {
  spec request = schedule.request
  spec found = badness.of(request, schedule.listed)
  spec is_nearly_full = found.new_work == 0
    and found.open_places == places_left(request)
    and (found.open_places == 0
      or (found.open_places == 1 and not schedule.is_saturated(lost.shift)))

  claim if can_be_lost(request, lost) and is_all_but(request, schedule.listed, lost) {
    is_nearly_full
  }

  prove every colleague: Size {
    if promises.could_hand_over(request, lost, colleague)
        and is_all_but(request, schedule.listed, lost) {
      is_nearly_full
    }
  } by {
    handing_over(request, lost, colleague, schedule.listed)
  }
}

proof fn no_gap_in_reach(draft: Draft) {
  claim if promises.has_no_gap(draft.schedule.request, draft.schedule.listed) {
    draft.gaps_in_reach.size == 0
  }

  if draft.gaps_in_reach.first() is some(shift) { prove draft.gaps_in_reach.count_of(shift) > 0 }
}

// If nothing had to be left out, then the published roster has no gap as it is.
proof fn nothing_is_lost(request: Request, listed: [Assignment]) {
  require promises.keeps_rules(request, listed), is_split(request, listed, [])
  claim if promises.one_drop_would_do(request) {
    is_small_change(request, listed) and promises.has_no_gap(request, listed)
  }

  badness.is_never_negative(request, listed)
  badness.of_cover(request, listed)
  badness.of_bookings(request, listed)
  prove every lost in request.published {
    every colleague: Size {
      if promises.could_hand_over(request, lost, colleague) { is_small_change(request, listed) }
    }
  } by {
    all_exist(request, lost)
    badness.ignores_order(request, listed, promises.bookings(request))
    handing_over(request, lost, colleague, listed.filter(each => each != lost))
  }
}

// The assignment that could be handed over is among those that are tried.
proof fn one_was_tried(request: Request, listed: [Assignment], left_out: [Assignment]) {
  require is_split(request, listed, left_out)
  claim if promises.one_drop_would_do(request) {
    any lost in listed + left_out { can_be_lost(request, lost) }
  }
}

// A roster that lacked two of the fixed and published assignments would have too few of them.
proof fn lacking_two(request: Request, listed: [Assignment], a: Assignment, b: Assignment) {
  require promises.keeps_rules(request, listed), is_small_change(request, listed)
  require every each in promises.bookings(request) { promises.exists(request, each) }
  require promises.is_booked(request, a), promises.is_booked(request, b)
  claim a == b or listed.has(a) or listed.has(b)

  kept = listed.filter(each => promises.is_booked(request, each))
  badness.of_size(request, listed)
  badness.of_size(request, promises.bookings(request))
  badness.of_bookings(request, listed)
  if a != b and not listed.has(a) and not listed.has(b) {
    thinning_totals(request, promises.bookings(request), kept + [a, b])
  }
}

// What a small change means for the lists that the caller sees.
pub proof fn reporting_small_change(
  request: Request,
  listed: [Assignment],
  gaps: [Gap],
  dropped: [Dropped],
) {
  require promises.keeps_rules(request, listed)
  require promises.are_the_gaps(request, listed, gaps)
  require promises.are_the_dropped(request, listed, dropped)
  claim if promises.one_drop_would_do(request) and is_small_change(request, listed) {
    gaps.size == 0 and dropped.size <= 1
  } by {
    badness.of_cover(request, listed)
    prove every lost in request.published {
      every colleague: Size {
        if promises.could_hand_over(request, lost, colleague) {
          every each in promises.bookings(request) { promises.exists(request, each) }
        }
      }
    } by {
      prove can_be_lost(request, lost)
      all_exist(request, lost)
    }

    if gaps.size > 0 { prove promises.is_explained(request, listed, gaps[0]) }
    if dropped.size > 1 {
      lacking_two(request, listed, dropped[0].assignment, dropped[1].assignment)
    }
  }
}
