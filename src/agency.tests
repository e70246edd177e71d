import random
import /roster
import /tests/tiny_stores
import ./request { Person, Request, Shift }
import ./samples { monday, shift_at, worker, zed }

fn would_try(shifts: [Shift], own: [Person]) -> Bool {
  are_own_staff_worth_trying(Schedule(Request {
    shifts,
    staff: own + [Person { ..zed, skills: ["keys"] }],
  }))
}

test "own staff aren't tried if they lack the hours, a skill, or the people for one day" {
  ann = Person { ..worker("Ann"), max_minutes: 16 * 60 }
  expect would_try([monday, shift_at(28, 36)], [ann])
  expect not would_try([monday, shift_at(28, 37)], [ann])
  expect not would_try([Shift { ..monday, skills: ["keys"] }], [ann])
  expect not would_try([monday, shift_at(27, 35)], [ann])
}

test "a shift that no agency worker could fill doesn't stop own staff from being tried" {
  expect would_try(
    [shift_at(9, 17), Shift { ..shift_at(9, 17), skills: ["bake"] }],
    [worker("Ann")],
  )
}

test "own staff are always tried if they could fill every place, with not a minute to spare" {
  set_time_limit(120s)
  for seed in 0..300 {
    var rng = random.new(seed)
    store = tiny_stores.random_request(edit rng, 12, 6)
    var request = tiny_stores.cut_to_fit(store, roster.build(store).assignments)
    request.staff.push(Person { ..zed, skills: ["keys"] })

    var schedule = Schedule(request)
    for fixed in request.fixed { expect schedule.add_immovable(fixed.person, fixed.shift) }
    expect are_own_staff_worth_trying(schedule)
  }
}
