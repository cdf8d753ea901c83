// A slow model of a ranking, worked from README.md's words in whole numbers of its last place.
import ./field { Plot }

// A value of none is a lost plot.
pub data Harvested { plot: Plot, value: Int? }

// The values are in units of the last place of the means, so every rounding is to a whole number.
pub data Trial { plots: List<Harvested>, checks: List<u64>, places: Int, wanted: Int }

// Measurements in tenths, which are used over again if there are more plots. None is a lost plot.
pub type Harvest = [i8?; 11]

// The means have one place if every measurement is whole, and otherwise two.
pub fn trial_of(walked: [Plot], checks: Set<u64>, harvest: Harvest, wanted: Int) -> Trial {
  tenths = List.filled_by(walked.size, i => harvest[i % harvest.size].map(value => Int(value)))
  (places, scale) = if tenths.all(value => (value else 0) % 10 == 0) { (1, 1) } else { (2, 10) }
  plots = List.filled_by(walked.size, i => Harvested {
    plot: walked[i],
    value: tenths[i].map(value => value * scale),
  })

  Trial { plots, checks: checks.keys(), places, wanted }
}

pub fn Trial.measurements(self) -> Text { @plots.map(each => @shown(each.value)).join(" ") }

// A half goes away from zero.
fn divided(total: Int, count: Int) -> Int {
  total.sign() * (total.abs() / count + Int(2 * (total.abs() % count) >= count))
}

fn mean(values: [Int]) -> Int? {
  if values.is_empty() { none } else { divided(values.sum(), values.size) }
}

pub fn Trial.shown(self, units: Int?) -> Text {
  known = units else return "NA"
  one = Int(10).pow(@places)
  "{if known < 0 { "-" } else { "" }}{known.abs() / one}.{(known.abs() % one).zero_pad(@places)}"
}

fn Trial.varieties(self) -> List<u64> {
  Set.of(@plots.map(each => each.plot.variety)).keys().sorted()
}

fn Trial.plots_of(self, variety: u64) -> List<Harvested> {
  @plots.filter(each => each.plot.variety == variety)
}

fn Trial.values_of(self, variety: u64) -> List<Int> {
  @plots_of(variety).filter_map(each => each.value)
}

fn Trial.surplus(self, harvested: Harvested) -> Int? {
  own = @values_of(harvested.plot.variety)
  if not @checks.has(harvested.plot.variety) or own.size < 2 { return none }
  divided((try harvested.value) * own.size - own.sum(), own.size)
}

pub fn Trial.ground(self, plot: Plot) -> Int {
  var others = List<(Int, Int)>()  // Square distance and surplus.
  for other in @plots {
    if other.plot.at != plot.at and @surplus(other) is some(surplus) {
      (rows, columns) = (other.plot.at.row - plot.at.row, other.plot.at.column - plot.at.column)
      others.push((rows.pow(2) + columns.pow(2), surplus))
    }
  }

  others.sort()
  furthest = others.first_items(@wanted).last() else return 0
  used = others.filter(other => other.0 <= furthest.0)
  divided(used.sum(other => other.1), used.size)
}

pub fn Trial.adjusted(self, harvested: Harvested) -> Int? {
  (try harvested.value) - @ground(harvested.plot)
}

pub fn Trial.ranking(self, is_low_best: Bool) -> Text {
  var adjusted = Map<u64, Int>()
  for variety in @varieties() {
    if mean(@plots_of(variety).filter_map(each => @adjusted(each))) is some(value) {
      adjusted[variety] = value
    }
  }

  checks_mean = mean(@checks.filter_map(check => adjusted.get(check)))
  var text = "rank,variety,check,measured,lost,mean,adjusted,vs_checks\n"
  for rank in 1..=adjusted.size {
    for variety, value in adjusted {
      better = adjusted.count((_, other) => if is_low_best { other < value } else { other > value })
      if better + 1 != rank { continue }
      means = [mean(@values_of(variety)), some(value), checks_mean.map(checks => value - checks)]
      text += "{rank},{@counts(variety)},{means.map(each => @shown(each)).join(",")}\n"
    }
  }

  for variety in @varieties() {
    if not adjusted.has(variety) { text += "NA,{@counts(variety)},NA,NA,NA\n" }
  }

  text
}

fn Trial.counts(self, variety: u64) -> Text {
  check = if @checks.has(variety) { "yes" } else { "no" }
  measured = @values_of(variety).size
  "{variety},{check},{measured},{@plots_of(variety).size - measured}"
}

// What's reported after the map's own reports.
pub fn Trial.reports(self) -> Text {
  var text = ""
  for variety in @varieties() {
    if @checks.has(variety) and @values_of(variety).size < 2 {
      text += "fieldbook: check {variety} has fewer than two measured plots, so it adjusts nothing\n"
    }
  }

  count = @plots.count(each => @surplus(each) is not none)
  if count == 0 {
    text += "fieldbook: no checks to adjust by, so plain means are ranked\n"
  } else if count <= @wanted {
    text += "fieldbook: only {count} check plots to adjust by, so new varieties are ranked on "
      + "plain means. Try a smaller --nearest\n"
  }

  text
}
