// Lemmas about published assignments: those that are binding, and those that are dropped.

part of published

// If what's binding keeps the rules, so did what was binding earlier in the published list.
pub proof fn binding_less(request: Request, fewer: Int, count: Int) {
  require 0 <= fewer <= count <= request.published.size
  claim if promises.keeps_rules(request, promises.binding(request, count)) {
    promises.keeps_rules(request, promises.binding(request, fewer))
  }

  decreases count

  if fewer < count and promises.keeps_rules(request, promises.binding(request, count)) {
    shortening(request, promises.binding(request, count), promises.binding(request, count - 1).size)
    binding_less(request, fewer, count - 1)
  }
}

// The person is booked on the shift and is free for it, but someone who isn't booked is on it.
pub spec fn is_displaced(request: Request, listed: [Assignment], wanted: Assignment) -> Bool {
  promises.is_booked(request, wanted) and is_free(request, listed, wanted) and any other in listed {
    other.shift == wanted.shift and not promises.is_booked(request, other)
  }
}

pub spec fn nobody_is_displaced(request: Request, listed: [Assignment]) -> Bool {
  every wanted: Assignment { not is_displaced(request, listed, wanted) }
}

// Once someone has left the shift, a person who was free for it can join it.
pub proof fn making_way(before: Schedule, after: Schedule, wanted: Assignment, left: Assignment) {
  require before.request == after.request, is_permutation(before.listed, after.listed + [left])
  require is_free(before.request, before.listed, wanted), left.shift == wanted.shift
  claim promises.keeps_rules(after.request, after.listed + [wanted])

  reordering(before.request, before.listed, after.listed + [left])
  adding(after.request, after.listed, left)
  adding(after.request, after.listed, wanted)
}

// Taking someone else off a shift doesn't free the person for it.
proof fn replacing(request: Request, listed: [Assignment], wanted: Assignment, other: Assignment) {
  require promises.keeps_rules(request, listed)
  claim if promises.is_booked(request, wanted)
      and promises.could_replace(request, listed, wanted, other) {
    is_displaced(request, listed, wanted)
  } by {
    rest = listed.filter(each => each != other)
    adding(request, rest, wanted)
  }
}

proof fn reordering_displaces_nobody(
  request: Request,
  a: [Assignment],
  b: [Assignment],
  wanted: Assignment,
) {
  require is_permutation(a, b)
  claim if is_displaced(request, b, wanted) { is_displaced(request, a, wanted) }
}

pub proof fn reordering_puts_nobody_back(request: Request, a: [Assignment], b: [Assignment]) {
  require is_permutation(a, b), nobody_is_displaced(request, a)
  require promises.keeps_rules(request, b), promises.nobody_can_be_added(request, b)
  claim promises.nobody_can_be_put_back(request, b)

  prove every wanted in request.published {
    every other: Assignment { not promises.could_replace(request, b, wanted, other) }
  } by {
    reordering_displaces_nobody(request, a, b, wanted)
    replacing(request, b, wanted, other)
  }
}
