// What a draft's fields mean, in terms of its schedule's list of assignments.

part of draft

// Whether `load` is the person's work in `listed`, with their history's points.
spec fn is_load(request: Request, listed: [Assignment], person: Int, load: Load) -> Bool {
  load.places == listed.count(each => each.person == person)
    and load.minutes == promises.minutes_worked(request, listed, person)
    and load.points == promises.points_of(request, listed, person)
}
