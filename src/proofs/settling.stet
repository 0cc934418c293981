// Why propagation ends.
//
// The agenda hands out the earliest updates first, and at each time the gains before the losses. So
// once a stage has lost its last reason to expect a time, it never gets another. Each of a run's
// places then comes once and goes once at most, and nothing else adds to the agenda.

part of frontiers

// Whether nothing is waiting before this time, and nothing but losses at it. That then stays true.
spec fn is_closed<T: Timestamp>(agenda: Agenda<T>, time: T) -> Bool {
  agenda.is_next(Update { stage: 0, time, delta: -1 })
}

// Whether making an update, which took a count from `was` to `now`, added only what it should to
// the agenda: nothing unless the time came or went, nothing earlier, and if it went, no gain at
// that time.
spec fn is_echo<T: Timestamp>(
  agenda: Agenda<T>,
  before: Agenda<T>,
  time: T,
  was: Int,
  now: Int,
) -> Bool {
  every s: Size {
    every t: T {
      if agenda.pending(s, t) != before.pending(s, t) {
        time.is_at_or_before(t)
          and (was == 0
            or (now == 0 and (t != time or agenda.pending(s, t) < before.pending(s, t))))
      }
    }
  }
}

// A limit on the passes that the loop has left. It has three digits: the places that may yet get a
// first reason, those that have one, and those that have an update waiting.
spec fn Run.passes_left(self, frontiers: Frontiers<T>, agenda: Agenda<T>) -> Int {
  opaque

  claim result >= 0

  base = @places.size + 1
  (@to_come(frontiers, agenda) * base + @to_go(frontiers)) * base + @waiting(agenda)
}

spec fn Run.to_come(self, frontiers: Frontiers<T>, agenda: Agenda<T>) -> Int {
  opaque

  claim 0 <= result <= @places.size

  @places.count(place => frontiers.count_at(place) == 0 and not is_closed(agenda, place.time))
}

spec fn Run.to_go(self, frontiers: Frontiers<T>) -> Int {
  opaque

  claim 0 <= result <= @places.size

  @places.count(place => frontiers.count_at(place) != 0)
}

spec fn Run.waiting(self, agenda: Agenda<T>) -> Int {
  opaque

  claim 0 <= result <= @places.size

  @places.count(place => agenda.pending(place.stage, place.time) != 0)
}

proof fn fewer<T: Timestamp>(
  places: [Place<T>],
  now: fn(Place<T>) -> Bool,
  was: fn(Place<T>) -> Bool,
  one: Place<T>,
) {
  require every place: Place<T> { was(place) or not now(place) }
  claim places.count(now) + Int(places.has(one) and was(one) and not now(one)) <= places.count(was)

  if places.size > 0 { fewer(places[..places.size - 1], now, was, one) }
}

// One update is taken from `agenda`, which leaves `rest`, and making it gives `after` and `next`.
spec data Pass<T: Timestamp> {
  frontiers: Frontiers<T>,
  agenda: Agenda<T>,
  update: Update<T>,
  rest: Agenda<T>,
  after: Frontiers<T>,
  next: Agenda<T>,
}

spec fn Pass.place(self) -> Place<T> { Place { stage: @update.stage, time: @update.time } }

spec fn Pass.is_in_order(self) -> Bool {
  @agenda.is_next(@update)
    and @update.delta != 0
    and @update.delta == @agenda.pending(@update.stage, @update.time)
    and (every s: Size {
      every t: T {
        @rest.pending(s, t) == @agenda.pending(s, t) - @update.at(s, t)
      }
    })
    and (every place: Place<T> {
      @after.count_at(place) == @frontiers.count_at(place) + @update.at(place.stage, place.time)
    })
    and is_echo(
      @next,
      @rest,
      @update.time,
      @frontiers.count_at(@place()),
      @after.count_at(@place()),
    )
}

proof fn stays_closed<T: Timestamp>(pass: Pass<T>, time: T) {
  require is_partial_order<T>(), pass.is_in_order(), pass.after.count_at(pass.place()) >= 0
  claim if is_closed(pass.agenda, time) { is_closed(pass.next, time) }

  if is_closed(pass.agenda, time) and pass.update.time.is_at_or_before(time) {
    prove pass.update.time == time and pass.update.delta < 0
  }
}

proof fn measure_falls<T: Timestamp>(run: Run<T>, pass: Pass<T>) {
  require is_partial_order<T>(), pass.is_in_order()
  require run.places.has(pass.place()), pass.after.count_at(pass.place()) >= 0
  require pass.frontiers.count_at(pass.place()) >= 0
  claim run.gets_nearer(pass)

  prove every time: T {
    if is_closed(pass.agenda, time) { is_closed(pass.next, time) }
  } by {
    stays_closed(pass, time)
  }

  // So a first reason is for a place that was still to come, and a place that goes won't be again.
  prove is_closed(pass.agenda, pass.update.time) == (pass.update.delta < 0)

  fewer(
    run.places,
    place => pass.after.count_at(place) == 0 and not is_closed(pass.next, place.time),
    place => pass.frontiers.count_at(place) == 0 and not is_closed(pass.agenda, place.time),
    pass.place(),
  )

  if pass.frontiers.count_at(pass.place()) == 0 { return }
  fewer(
    run.places,
    place => pass.after.count_at(place) != 0,
    place => pass.frontiers.count_at(place) != 0,
    pass.place(),
  )

  if pass.after.count_at(pass.place()) == 0 { return }
  fewer(
    run.places,
    place => pass.next.pending(place.stage, place.time) != 0,
    place => pass.agenda.pending(place.stage, place.time) != 0,
    pass.place(),
  )
}

// Whether one of the digits has fallen, and none before it has risen.
spec fn Run.gets_nearer(self, pass: Pass<T>) -> Bool {
  @to_come(pass.after, pass.next) < @to_come(pass.frontiers, pass.agenda)
    or (@to_come(pass.after, pass.next) == @to_come(pass.frontiers, pass.agenda)
      and (@to_go(pass.after) < @to_go(pass.frontiers)
        or (@to_go(pass.after) == @to_go(pass.frontiers)
          and @waiting(pass.next) < @waiting(pass.agenda))))
}

proof fn each_pass_gets_nearer<T: Timestamp>(run: Run<T>, pass: Pass<T>) {
  require run.is_at(pass.frontiers, pass.agenda), pass.is_in_order()
  require pass.update.stage < pass.frontiers.stage_count()
  claim run.includes(pass.after)
  claim run.passes_left(pass.after, pass.next) < run.passes_left(pass.frontiers, pass.agenda)

  update_is_expected(run, pass.frontiers, pass.agenda, pass.update)
  measure_falls(run, pass)
}
