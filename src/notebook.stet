// Corrects readings for the weather. It's given the readings and the Station's height, and nothing
// else about the range.
//
// *Drift* is the false height that the weather adds to a reading. The ground doesn't move, so when
// she boils twice in one place, the difference is drift. That's a *tie*. The notebook draws the
// likeliest smooth curve of drift that agrees with all the ties, and takes it off each reading.
// Surveyors call the method least-squares collocation, and statisticians a Gaussian process.
import ./calendar { Hour, Minute }
import ./grid { Place }
import ./reading { Reading }

// How weather and thermometers behave in general, as standard deviations in metres, and the hours
// that a swing takes to fade.
const swings = [(115.0, 24.0), (3.0, 6.0)]
const thermometer_noise = 2.8

// The place whose height she knew before she set out.
pub data Benchmark { place: Place, height: Int }

// The truth is within `doubt` of `metres` about 19 times in 20.
pub data Estimate { metres: Int, doubt: Size }

// Where and when she means to light a fire.
pub data Boiling { place: Place, time: Minute }

// One part of a sum of drifts. If it's the drift in a reading, it includes the thermometer's error
// at that boiling, and `reading` says which.
data Term { sign: F64, hour: Hour, reading: Size? = none }

// Ties overlap, so each is split into its `links` to the earlier ones and a new part, whose
// standard deviation is `spread`. `surprise` is what that part was measured to be, in spreads.
// Together, the links and spreads are the Cholesky factor of the ties' covariance.
data Tie { terms: List<Term>, links: List<F64>, spread: F64, surprise: F64 }

pub type Notebook {
  pub readonly readings: List<Reading>,
  pub readonly benchmark: Benchmark,
  ties: List<Tie> = [],
}

pub fn Notebook.new(readings: [Reading], benchmark: Benchmark) -> Notebook {
  // Correcting leaves the originals as they were.
  claim result.readings == readings and result.benchmark == benchmark

  var notebook = Notebook { readings, benchmark }
  for now, entry in readings {
    if entry.place == benchmark.place {
      notebook.add_tie([notebook.term(1.0, now)], entry.raw_height() - benchmark.height)
    } else if readings[..now].find_last_where(earlier => earlier.place == entry.place)
        is some(before) {
      notebook.add_tie(notebook.change(before, now), notebook.raw_rise(before, now))
    }
  }

  notebook
}

// Each hour in which she boiled at a place counts once, since a second reading in it only measures
// the thermometer. A camp's first hour doesn't count, as there's nothing to compare it with.
pub fn Notebook.drift_measure_count(self) -> Size {
  visits = Set.of(@readings.map(entry => (entry.place, entry.hour())))
  camps = Set.of(@readings.map(entry => entry.place).filter(place => place != @benchmark.place))
  visits.size - camps.size
}

pub fn Notebook.drift(self, hour: Hour) -> Estimate { @estimate([Term { sign: 1.0, hour }]) }

pub fn Notebook.drift_between(self, from: Hour, to: Hour) -> Estimate {
  @estimate([Term { sign: -1.0, hour: from }, Term { sign: 1.0, hour: to }])
}

// Returns none if she hasn't boiled there.
pub fn Notebook.height(self, place: Place) -> Estimate? {
  at = try @first_at(place)
  corrected(@readings[at].raw_height(), @estimate([@term(1.0, at)]))
}

// How much higher `to` is than `from`. This can be much surer than either height, since drift that
// they share cancels.
pub fn Notebook.rise(self, from: Place, to: Place) -> Estimate? {
  (start, end) = (try @first_at(from), try @first_at(to))
  corrected(@raw_rise(start, end), @estimate(@change(start, end)))
}

// The doubt that `rise` would have after these boilings too. A doubt depends only on where and when
// she boils, so any temperature and sky will do for them, as long as nothing else leaves here.
pub fn Notebook.doubt_after(self, boilings: [Boiling], from: Place, to: Place) -> Size? {
  blanks = boilings.map(boiling => {
    Reading { place: boiling.place, time: boiling.time, temperature: 10_000, sky: :fair }
  })

  Notebook(@readings + blanks, @benchmark).rise(from, to)?.doubt
}

// The ties make all the readings at a place agree once they're corrected, so any of them will do.
fn Notebook.first_at(self, place: Place) -> Size? {
  @readings.find_where(entry => entry.place == place)
}

fn corrected(raw: Int, drift: Estimate) -> Estimate {
  Estimate { metres: raw - drift.metres, doubt: drift.doubt }
}

fn Notebook.raw_rise(self, from: Size, to: Size) -> Int {
  @readings[to].raw_height() - @readings[from].raw_height()
}

fn Notebook.term(self, sign: F64, at: Size) -> Term {
  Term { sign, hour: @readings[at].hour(), reading: at }
}

fn Notebook.change(self, from: Size, to: Size) -> List<Term> { [@term(-1.0, from), @term(1.0, to)] }

fn Notebook.add_tie(edit self, take terms: List<Term>, measured: Int) {
  links = @links(terms)

  // This is never zero, since each tie has a new reading, with an error of its own.
  spread = unexplained(terms, links)
  surprise = (F64(measured) - @expected(links)) / spread
  @ties.push(Tie { terms, links, spread, surprise })
}

fn Notebook.estimate(self, terms: [Term]) -> Estimate {
  links = @links(terms)
  Estimate { metres: whole(@expected(links)), doubt: whole(2.0 * unexplained(terms, links)) }
}

// How strongly this sum follows the new part of each tie.
fn Notebook.links(self, terms: [Term]) -> List<F64> {
  var links = List<F64>()
  for tie in @ties {
    links.push((covariance(terms, tie.terms) - dot(links, tie.links)) / tie.spread)
  }

  links
}

fn Notebook.expected(self, links: [F64]) -> F64 { dot(links, @ties.map(tie => tie.surprise)) }

// The standard deviation that the ties leave. Rounding can take a variance of zero just below it.
fn unexplained(terms: [Term], links: [F64]) -> F64 {
  max(covariance(terms, terms) - dot(links, links), 0.0).sqrt()
}

fn covariance(left: [Term], right: [Term]) -> F64 {
  left.sum(a => right.sum(b => a.sign * b.sign * shared_variance(a, b)))
}

fn shared_variance(a: Term, b: Term) -> F64 {
  apart = F64(a.hour - b.hour)
  weather = swings.sum(((size, hours)) => size * size * (-0.5 * (apart / hours).powi(2)).exp())
  is_same_boiling = a.reading is not none and a.reading == b.reading
  if is_same_boiling { weather + thermometer_noise.powi(2) } else { weather }
}

fn dot(left: [F64], right: [F64]) -> F64 {
  var total = 0.0
  for at, value in left { total += value * right[at] }
  total
}

fn whole(metres: F64) -> Int { metres.round().to_int() else panic("an estimate is finite") }
