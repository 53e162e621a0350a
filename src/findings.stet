// What a fitted model says about a station, in the researcher's terms. Lengths are in millimeters.
import json { Json }
import time { Date, days_between }
import ./axes { Vector, each_axis }
import ./dates { count_before }
import ./episodes { Episode }
import ./events { Earthquake, Event }
import ./model { Estimate, FittedTerm, Model }
import ./screening { Exclusion, Observation }
import ./terms { Season, Term, day_number }
import ./uncertainty

// It takes this many days to outvote a bad one.
const min_days_beside_jump = 3

// A longer wait after an earthquake can hide settling, which then passes for the jump or hides it.
const max_unseen_days = 7

// An event that's further than this from a found jump isn't taken for its cause.
const max_misdated_days = 30

pub type Finding<T> =
  | kept(T)
  | dropped       // It was fitted, and added too little.
  | unmeasurable  // The record has too few days, or none in the right place, to fit it.

pub Finding<T: Json> is Json { tag = :member("status") }

pub data Sway { amplitude: Vector }
pub data SeasonFinding { season: Season, sway: Finding<Sway> }

// The station moves by amplitude * log(1 + days since the earthquake / time constant).
pub data FittedCurve { earthquake: Earthquake, time_constant_days: F64, amplitude: Estimate }

// The curves are in order of earthquake, and then of time constant.
pub data Settling { curves: List<FittedCurve> }

// A reason to check a jump before trusting it.
pub type JumpCaution = few_days | unseen_settling | outliers_beside

pub data EpisodeFinding {
  events: List<Event>,
  last_day_before: Date?,
  first_day_after: Date?,
  jump: Finding<Estimate>,
  settling: Finding<Settling>?,  // It's none if the episode has no earthquake.
  cautions: List<JumpCaution>,
}

pub fn EpisodeFinding.curves(self) -> [FittedCurve] {
  if @settling is some(:kept(settling)) { settling.curves } else { [] }
}

pub spec fn EpisodeFinding.settles_only_after_earthquake(self) -> Bool {
  every curve in @curves() {
    curve.earthquake.kind is :earthquake and @events.has(curve.earthquake)
  }
}

// A jump or a curve is reported exactly when the model has it.
pub spec fn EpisodeFinding.agrees_with(self, terms: [Term]) -> Bool {
  (@jump is :kept(_)) == terms.any(term => term is :jump(date) and @events.first()?.date == date)
    and (@settling is some(:kept(_)))
      == terms.any(term => term is :settling(curve) and @events.has(curve.earthquake))
    and @curves().size
      == terms.count(term => term is :settling(curve) and @events.has(curve.earthquake))
    and every term in terms {
      if term is :settling(curve) and @events.has(curve.earthquake) {
        @curves().any(each => {
          each.earthquake == curve.earthquake
            and identical(each.time_constant_days, curve.time_constant)
        })
      }
    }
}

// A jump and its settling can pass for each other after a wait of over 7 days, so the caution is
// there whichever of them was kept. This doesn't share `max_unseen_days`, on purpose.
pub spec fn EpisodeFinding.warns_of_unseen_settling(self) -> Bool {
  @cautions.has(:unseen_settling)
    == (@jump is not :unmeasurable
      and (@jump is :kept(_) or @settling is some(:kept(_)))
      and @first_day_after is some(next)
      and @events.any(event => event.kind is :earthquake and days_between(event.date, next) > 7))
}

// A jump that no listed event explains, between two neighboring used days.
pub data FoundJump {
  last_day_before: Date,
  first_day_after: Date,
  jump: Finding<Estimate>,
  misdated: Event?,  // This listed event may be the cause, under a wrong date.
}

// Its dates are neighbors among the used days, with those before `step` on one side.
pub spec fn FoundJump.is_at(self, step: Date, used: [Date]) -> Bool {
  before = used.count(date => date < step)
  0 < before < used.size
    and @last_day_before == used[before - 1]
    and @first_day_after == used[before]
}

// An observation, and the model's parts on its day.
pub data FittedDay {
  observation: Observation,
  drift: Vector,
  sway: Vector,
  jumps: Vector,
  settling: Vector,
}

pub fn FittedDay.residual(self) -> Vector {
  each_axis(axis => {
    @observation.position.along(axis)
      - @drift.along(axis)
      - @sway.along(axis)
      - @jumps.along(axis)
      - @settling.along(axis)
  })
}

pub fn separate(model: Model, observations: [Observation]) -> List<FittedDay> {
  claim result.size == observations.size
  claim every at, day in result { identical(day.observation, observations[at]) }

  days = observations.map(each => day_number(each.date))
  drift = model.motion(days, term => term is :drift(_))
  sway = model.motion(days, term => term is :sway(_))
  jumps = model.motion(days, term => term is :jump(_))
  settling = model.motion(days, term => term is :settling(_))
  List.filled_by(observations.size, at => FittedDay {
    observation: observations[at],
    drift: drift[at],
    sway: sway[at],
    jumps: jumps[at],
    settling: settling[at],
  })
}

// What became of the candidate terms.
pub type Outcomes { kept: List<FittedTerm>, dropped: List<Term> }

pub spec fn Outcomes.kept_terms(self) -> [Term] { @kept.map(each => each.term) }

pub fn Outcomes.of(model: Model, candidates: [Term]) -> Outcomes {
  claim identical(result.kept_terms(), model.terms)

  starts = candidates.filter_map(term => term.earthquake())
  Outcomes {
    kept: uncertainty.estimates(model, Set.of(starts).keys()),
    dropped: candidates.filter(term => model.adding(term) is not none),
  }
}

pub fn Outcomes.without_a_model() -> Outcomes { Outcomes { kept: [], dropped: [] } }

// Returns the speed per year, or none if there's no model.
pub fn Outcomes.speed(self) -> Estimate? {
  claim (result is not none) == @kept_terms().any(term => term is :drift(_))

  @kept.first_where(each => each.term is :drift(_)).map(drift => drift.sizes[1])
}

pub fn Outcomes.season(self, season: Season) -> SeasonFinding {
  sway = @find(
    term => term == :sway(season),
    fitted => {
      (sine, cosine) = (fitted.sizes[0].value, fitted.sizes[1].value)
      Sway { amplitude: each_axis(axis => sine.along(axis).hypot(cosine.along(axis))) }
    },
  )

  SeasonFinding { season, sway }
}

pub fn Outcomes.episode(
  self,
  episode: Episode,
  observed: [Date],
  excluded: [Exclusion],
) -> EpisodeFinding {
  claim result.events == episode.events and result.settles_only_after_earthquake()
  claim result.agrees_with(@kept_terms())
  claim result.warns_of_unseen_settling()

  settling = @find(term => episode.is_settling(term), _ => Settling { curves: @curves(episode) })
  jump = @find(term => term == episode.jump(), fitted => fitted.sizes[0])
  has_moved = jump is :kept(_) or (jump is :dropped and settling is :kept(_))
  EpisodeFinding {
    events: episode.events,
    last_day_before: observed.get(episode.observed_before - 1),
    first_day_after: observed.get(episode.observed_before),
    jump,
    settling: if episode.earthquakes().is_empty() { none } else { settling },
    cautions: JumpCaution.all.filter(caution => match caution {
      :few_days => jump is :kept(_) and @has_few_days_beside(episode, observed)
      :unseen_settling => has_moved and has_long_wait(episode, observed)
      :outliers_beside => jump is :kept(_) and has_outliers_beside(episode, observed, excluded)
    }),
  }
}

// Returns true if the next used day comes long after any of the episode's earthquakes.
fn has_long_wait(episode: Episode, observed: [Date]) -> Bool {
  next = observed.get(episode.observed_before) else return false
  episode.earthquakes().any(each => days_between(each.date, next) > max_unseen_days)
}

// Days that lie between the episode and a step close to it are outvoted, and the step joins its
// jump.
fn has_outliers_beside(episode: Episode, observed: [Date], excluded: [Exclusion]) -> Bool {
  (before, after) = (observed[episode.observed_before - 1], observed[episode.observed_before])
  excluded.any(day => day.reason is :outlier and before < day.date < after)
}

// Returns true if too few days lie between the episode and another's jump, or an end of the record.
fn Outcomes.has_few_days_beside(self, episode: Episode, observed: [Date]) -> Bool {
  var edges: List<Int> = [0, observed.size]
  for each in @kept {
    if each.term is :jump(start) { edges.push(count_before(observed, start)) }
  }

  edges.any(edge => 0 < (edge - episode.observed_before).abs() < min_days_beside_jump)
}

pub fn Outcomes.found_jump(
  self,
  step: Date,
  observed: [Date],
  episodes: [EpisodeFinding],
) -> FoundJump {
  require observed.is_sorted()
  claim result.is_at(step, observed)
  claim (result.jump is :kept(_)) == @kept_terms().has(:jump(step))

  after = count_before(observed, step)
  (last_day_before, first_day_after) = (observed[after - 1], observed[after])
  FoundJump {
    last_day_before,
    first_day_after,
    jump: @find(term => term == :jump(step), fitted => fitted.sizes[0]),
    misdated: misdated(last_day_before, first_day_after, episodes),
  }
}

// Returns the nearest event that's close to either date and got no jump, or the first of equals.
fn misdated(before: Date, after: Date, episodes: [EpisodeFinding]) -> Event? {
  episodes
    .filter(episode => episode.jump is :dropped)
    .flat_map(episode => episode.events)
    .filter(event => days_outside(event.date, before, after) <= max_misdated_days)
    .min_by(event => days_outside(event.date, before, after))
}

fn days_outside(date: Date, first: Date, last: Date) -> Int {
  max(days_between(date, first), days_between(last, date))
}

fn Outcomes.curves(self, episode: Episode) -> List<FittedCurve> {
  @kept
    .filter(fitted => episode.is_settling(fitted.term))
    .map(fitted => {
      :settling(curve) = fitted.term else panic("only a settling term is an episode's settling")
      FittedCurve {
        earthquake: curve.earthquake,
        time_constant_days: curve.time_constant,
        amplitude: fitted.sizes[0],
      }
    })
    .sorted_by(curve => (curve.earthquake.date, curve.time_constant_days))
}

fn Outcomes.find<T: Owned>(
  self,
  is_it: fn(Term) -> Bool,
  describe: fn(FittedTerm) -> T,
) -> Finding<T> {
  if @kept.first_where(each => is_it(each.term)) is some(fitted) { return :kept(describe(fitted)) }
  if @dropped.any(is_it) { :dropped } else { :unmeasurable }
}
