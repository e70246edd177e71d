// Revisions in which a colleague can simply take the one assignment that has to go.

import /roster
import /src/request { Person, Request }
import /src/samples { on, shift_at, worker }

fn person(name: Str, contracted_hours: Int, max_hours: Int) -> Person {
  Person { ..worker(name), contracted_minutes: contracted_hours * 60, max_minutes: max_hours * 60 }
}

test "Di's lower maximum costs only her Tuesday, in every order of the staff" {
  // These are each person's position in the staff.
  var positions: List<Size> = [0, 1, 2, 3]
  ann = positions.remove(each(0..4))
  bo = positions.remove(each(0..3))
  cy = positions.remove(each(0..2))
  di = positions[0]

  var staff = List.filled(4, worker(""))
  staff[ann] = person("Ann", 8, 8)
  staff[bo] = person("Bo", 8, 16)
  staff[cy] = person("Cy", 0, 0)
  staff[di] = person("Di", 18, 18)
  built = roster.build(Request {
    shifts: [
      shift_at(30, 38),
      shift_at(57, 63),
      shift_at(62, 70),
      shift_at(81, 87),
      shift_at(106, 110),
      shift_at(129, 135),
      shift_at(161, 165),
    ],
    staff,
    published: [on(4, ann), on(6, ann), on(2, bo), on(0, di), on(1, di), on(3, di), on(5, di)],
  })

  expect built.dropped.map(each => each.assignment) == [on(0, di)]
  expect built.added == [on(0, bo)] and built.gaps == []
}
