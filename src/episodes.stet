// Gathers the events that a record can't tell apart, because no observation lies between them.
import time { Date }
import ./dates { count_before }
import ./events { Earthquake, Event }
import ./terms { Term }

// The events that fall between two neighboring observations. They share one jump.
pub data Episode {
  // How many observations come before the events. It's 0 for events before the record begins.
  observed_before: Size,
  events: List<Event>,
}

pub spec fn is_observed_between(observed: [Date], earlier: Event, later: Event) -> Bool {
  any date in observed { earlier.date <= date and date < later.date }
}

// Returns the episodes, and the events in each, in order of date.
pub fn gather(events: [Event], observed: [Date]) -> List<Episode> {
  require observed.is_sorted()

  // No event is lost, repeated or made up.
  claim is_permutation(result.flat_map(episode => episode.events), events)

  // No observation lies between two events of one episode.
  claim every episode in result {
    every a in episode.events {
      every b in episode.events { not is_observed_between(observed, a, b) }
    }
  }

  // An observation lies between any two events of different episodes.
  claim every j, later in result {
    every earlier in result[..j] {
      every a in earlier.events {
        every b in later.events { is_observed_between(observed, a, b) }
      }
    }
  }

  episodes = gather_by_count(events, observed)

  // Counting is enough: an observation parts two events just when more come before the later one.
  prove every a in events {
    every b in events {
      is_observed_between(observed, a, b)
        == (count_before(observed, a.date) < count_before(observed, b.date))
    }
  } by {
    counts_differ(observed, a, b)  // This shows it for any two events.
  }

  episodes
}

proof fn counts_differ(observed: [Date], a: Event, b: Event) {
  require observed.is_sorted()
  claim is_observed_between(observed, a, b)
    == (count_before(observed, a.date) < count_before(observed, b.date))
}

fn gather_by_count(events: [Event], observed: [Date]) -> List<Episode> {
  require observed.is_sorted()
  claim is_permutation(result.flat_map(episode => episode.events), events)
  claim every episode in result {
    every event in episode.events {
      events.has(event) and count_before(observed, event.date) == episode.observed_before
    }
  }

  claim every j, later in result {
    every earlier in result[..j] { earlier.observed_before < later.observed_before }
  }

  in_order = events.sorted_by(each => each.date)
  var episodes = List<Episode>()
  for at, event in in_order {
    invariant episodes.flat_map(episode => episode.events) == in_order[..at]
    invariant every episode in episodes {
      every each in episode.events {
        events.has(each) and count_before(observed, each.date) == episode.observed_before
      }
    }

    invariant every j, later in episodes {
      every earlier in episodes[..j] { earlier.observed_before < later.observed_before }
    }

    invariant every episode in episodes {
      at > 0 and episode.observed_before <= count_before(observed, in_order[at - 1].date)
    }

    if at > 0 {
      proof counts_differ(observed, event, in_order[at - 1])
    }

    observed_before = count_before(observed, event.date)
    if episodes.size > 0 and episodes[episodes.size - 1].observed_before == observed_before {
      episodes[episodes.size - 1].events.push(event)
    } else {
      episodes.push(Episode { observed_before, events: [event] })
    }

    prove episodes.flat_map(episode => episode.events) == in_order[..at] + [event]
  }

  episodes
}

pub fn Episode.earthquakes(self) -> List<Earthquake> {
  @events.filter_map(event => Earthquake.of(event))
}

pub spec fn Episode.starts_on(self, date: Date) -> Bool {
  @events.size > 0 and @events[0].date == date
}

// Any of the episode's dates would do, since no observation tells them apart.
pub fn Episode.jump(self) -> Term { :jump(@events[0].date) }

// Returns true if `term` is the settling of one of the episode's earthquakes.
pub fn Episode.is_settling(self, term: Term) -> Bool {
  term is :settling(curve) and @events.has(curve.earthquake)
}
