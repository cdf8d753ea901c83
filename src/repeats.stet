// Finds the varieties that aren't in a repeat exactly once.
import ./field { Field, Plot, RepeatName, Variety }

// `plots` is where the variety is in that repeat: nowhere if it's missing, or else twice or more.
pub data Fault { repeat: RepeatName, variety: Variety, plots: List<Plot> }

pub Fault is Shown {
  fn text(self) -> Text {
    if @plots.is_empty() { return "variety {@variety} is missing from repeat {@repeat}" }
    places = @plots.map(plot => "{plot.at}").join(", ")
    "variety {@variety} is in repeat {@repeat} more than once: {places}"
  }
}

spec fn times_sown(plots: [Plot], repeat: RepeatName, variety: Variety) -> Int {
  plots.count(plot => plot.repeat == repeat and plot.variety == variety)
}

spec fn where_sown(plots: [Plot], repeat: RepeatName, variety: Variety) -> [Plot] {
  plots.filter(plot => plot.repeat == repeat and plot.variety == variety)
}

// Lists the faults by repeat, and then by variety number.
pub fn find_faults(field: Field) -> List<Fault> {
  // Every variety that's missing or doubled is reported, unless it's a check.
  claim every repeat in field.repeats {
    every plot in field.plots() {
      field.checks.has(plot.variety)
        or times_sown(field.plots(), repeat, plot.variety) == 1
        or any fault in result { fault.repeat == repeat and fault.variety == plot.variety }
    }
  }

  // There are no false alarms, and none about a check.
  claim every fault in result {
    not field.checks.has(fault.variety)
      and field.repeats.has(fault.repeat)
      and field.plots().any(plot => plot.variety == fault.variety)
      and fault.plots.size == times_sown(field.plots(), fault.repeat, fault.variety)
      and fault.plots.size != 1
  }

  // Each names just that variety's own plots in that repeat, and none is reported twice.
  claim every fault in result {
    fault.plots == where_sown(field.plots(), fault.repeat, fault.variety)
  }

  claim result.all_distinct(fault => (fault.repeat, fault.variety))

  plots = field.plots()
  varieties = new_varieties(plots, field.checks)
  var faults = List<Fault>()
  for repeat in field.repeats { faults.append(faults_in(repeat, plots, varieties)) }
  faults
}

// Lists the varieties that aren't checks, once each.
fn new_varieties(plots: [Plot], checks: Set<Variety>) -> List<Variety> {
  claim every plot in plots { checks.has(plot.variety) or result.has(plot.variety) }
  claim every variety in result {
    not checks.has(variety) and plots.any(plot => plot.variety == variety)
  }

  claim result.all_distinct(variety => variety)

  Set.of(plots.map(plot => plot.variety)).difference(checks).keys().sorted()
}

fn faults_in(repeat: RepeatName, plots: [Plot], varieties: [Variety]) -> List<Fault> {
  proved require varieties.all_distinct(variety => variety)
  claim every variety in varieties {
    times_sown(plots, repeat, variety) == 1
      or any fault in result { fault.repeat == repeat and fault.variety == variety }
  }

  claim every fault in result {
    fault.repeat == repeat
      and varieties.has(fault.variety)
      and fault.plots.size == times_sown(plots, repeat, fault.variety)
      and fault.plots.size != 1
  }

  claim every fault in result { fault.plots == where_sown(plots, repeat, fault.variety) }
  claim result.all_distinct(fault => fault.variety)

  sown = plots_by_variety(plots, repeat)
  varieties
    .map(variety => Fault { repeat, variety, plots: sown.get(variety) else [] })
    .filter(fault => fault.plots.size != 1)
}

fn plots_by_variety(plots: [Plot], repeat: RepeatName) -> Map<Variety, List<Plot>> {
  claim every variety: Variety {
    (result.get(variety)?.size else 0) == times_sown(plots, repeat, variety)
  }

  claim every variety: Variety {
    (result.get(variety) else []) == where_sown(plots, repeat, variety)
  }

  var sown = Map<Variety, List<Plot>>()
  for index, plot in plots {
    invariant every variety: Variety {
      (sown.get(variety) else []) == where_sown(plots[..index], repeat, variety)
    }

    if plot.repeat == repeat { sown.get_or_insert(plot.variety, []).push(plot) }
  }

  sown
}
