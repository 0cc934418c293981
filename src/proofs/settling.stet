// Why propagation ends.
//
// The agenda hands out the earliest changes first, and at each time the losses before the gains. So
// once a time has been announced, it's never taken back. Each of a run's places then goes once and
// comes once at most.

part of frontiers

// Whether nothing is waiting before this time, and nothing but gains at it. That then stays true.
spec fn is_closed<T: Timestamp>(agenda: Agenda<T>, time: T) -> Bool {
  agenda.is_next(Update { stage: 0, time, delta: 1 })
}

// How many more passes could be for this place.
spec fn passes_for<T: Timestamp>(told: [Place<T>], agenda: Agenda<T>, place: Place<T>) -> Int {
  claim result >= 0

  if not told.has(place) { 1 } else if is_closed(agenda, place.time) { 0 } else { 2 }
}

// A limit on the passes that the loop has left.
spec fn Run.passes_left(self, told: [Place<T>], agenda: Agenda<T>) -> Int {
  opaque

  claim result >= 0

  @places.sum(place => passes_for(told, agenda, place))
}

proof fn smaller_sum<T: Timestamp>(
  places: [Place<T>],
  now: fn(Place<T>) -> Int,
  was: fn(Place<T>) -> Int,
  one: Place<T>,
) {
  require every place: Place<T> { now(place) <= was(place) }
  claim places.sum(now) + Int(places.has(one) and now(one) < was(one)) <= places.sum(was)

  if places.size > 0 { smaller_sum(places[..places.size - 1], now, was, one) }
}

// A pass doesn't move a frontier at an earlier time, and a gain takes none from it at its own.
proof fn frontier_stays<T: Timestamp>(run: Run<T>, pass: Pass<T>, place: Place<T>) {
  require run.is_at(pass)
  claim if not pass.change.time.is_at_or_before(place.time) {
    pass.after.listings(place) == pass.frontiers.listings(place)
  }

  claim if pass.change.time == place.time and pass.change.delta > 0 {
    pass.after.listings(place) >= pass.frontiers.listings(place)
  }

  change_is_news(run, pass)
  listed_means_first(pass.frontiers, place)
  listed_means_first(pass.after, place)
  if place.stage >= pass.frontiers.stage_count() { return }
  received_means_led(run.graph, pass.told, place)
  prove pass.frontiers.count_at(place) >= 0
}

proof fn stays_closed<T: Timestamp>(run: Run<T>, pass: Pass<T>, time: T) {
  require run.is_at(pass), is_closed(pass.agenda, time)
  claim is_closed(pass.next, time)

  // The only change that could reach a closed time is a gain at that very time.
  prove if pass.change.time.is_at_or_before(time) {
    pass.change.time == time and pass.change.delta > 0
  }

  prove every s: Size {
    every t: T {
      if pass.next.pending(s, t) != 0 and t.is_at_or_before(time) {
        t == time and pass.next.pending(s, t) > 0
      }
    }
  } by {
    frontier_stays(run, pass, Place { stage: s, time: t })
  }
}

proof fn each_pass_gets_nearer<T: Timestamp>(run: Run<T>, pass: Pass<T>) {
  require run.is_at(pass)
  claim run.includes(pass.now_told())
  claim run.passes_left(pass.now_told(), pass.next) < run.passes_left(pass.told, pass.agenda)

  change_is_news(run, pass)
  change_is_expected(run, pass)
  prove every time: T {
    if is_closed(pass.agenda, time) { is_closed(pass.next, time) }
  } by {
    stays_closed(run, pass, time)
  }

  prove is_closed(pass.agenda, pass.change.time) == (pass.change.delta > 0)
  prove every place: Place<T> {
    pass.now_told().has(place) == (pass.told.has(place) != (place == pass.place()))
  }

  smaller_sum(
    run.places,
    place => passes_for(pass.now_told(), pass.next, place),
    place => passes_for(pass.told, pass.agenda, place),
    pass.place(),
  )
}
