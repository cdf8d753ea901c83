// Why adding a whole number to one variety's measurements leaves every other plot as it was.
part of ground

// Whether `after` is `before`, with a whole number added to every measurement of one variety.
pub spec fn is_shifted(before: [Reading], after: [Reading], variety: Variety, whole: Int) -> Bool {
  after.size == before.size and every i, reading in before {
    after[i].plot == reading.plot
      and if reading.plot.variety == variety and reading.value is some(value) {
        after[i].value is some(raised) and raised.units == value.units + whole * Amount(1).units
      } else {
        after[i].value == reading.value
      }
  }
}

// The variety's mean moves with its measurements, so no surplus changes, and nor does any ground.
pub proof fn other_plots_stay(
  field: Field,
  before: [Reading],
  after: [Reading],
  check: Variety,
  whole: Int,
  wanted: Wanted,
) {
  require is_shifted(before, after, check, whole)
  claim adjust(field, after, wanted).places == adjust(field, before, wanted).places
  claim every i, reading in before {
    reading.plot.variety == check
      or adjust(field, after, wanted).plots[i] == adjust(field, before, wanted).plots[i]
  }

  places_stay(before, after, check, whole)
  surpluses_stay(field, before, after, check, whole, adjust(field, before, wanted).places)
}

proof fn places_stay(before: [Reading], after: [Reading], check: Variety, whole: Int) {
  require is_shifted(before, after, check, whole)
  claim amounts.most_places(after.filter_map(reading => reading.value))
    == amounts.most_places(before.filter_map(reading => reading.value))

  exactness_stays(
    before,
    after,
    check,
    whole,
    amounts.most_places(before.filter_map(reading => reading.value)),
  )
  exactness_stays(
    before,
    after,
    check,
    whole,
    amounts.most_places(after.filter_map(reading => reading.value)),
  )
}

proof fn exactness_stays(
  before: [Reading],
  after: [Reading],
  check: Variety,
  whole: Int,
  places: Places,
) {
  require is_shifted(before, after, check, whole)
  claim (every value in before.filter_map(reading => reading.value) {
    amounts.is_exact_to(value, places)
  })
    == (every value in after.filter_map(reading => reading.value) {
      amounts.is_exact_to(value, places)
    })

  if before.size == 0 { return }
  last = before.size - 1
  exactness_stays(before[..last], after[..last], check, whole, places)
  if before[last].value is some(value) and after[last].value is some(raised) {
    // A whole number adds no decimal places.
    prove amounts.is_exact_to(value, places) == amounts.is_exact_to(raised, places) by {
      cases places
    }
  }
}

proof fn totals_move_together(
  before: [Reading],
  after: [Reading],
  check: Variety,
  whole: Int,
  variety: Variety,
) {
  require is_shifted(before, after, check, whole)

  spec own = measurements_of(before, variety)
  spec added = if variety == check { whole * Amount(1).units } else { 0 }
  claim measurements_of(after, variety).size == own.size
  claim measurements_of(after, variety).sum(value => value.units)
    == own.sum(value => value.units) + added * own.size

  if before.size > 0 {
    totals_move_together(before[..before.size - 1], after[..before.size - 1], check, whole, variety)
  }
}

proof fn surplus_stays(
  field: Field,
  before: [Reading],
  after: [Reading],
  check: Variety,
  whole: Int,
  places: Places,
  i: Int,
  found: Check,
) {
  require is_shifted(before, after, check, whole), 0 <= i < before.size
  claim has_surplus(field, before, before[i]) == has_surplus(field, after, after[i])
  claim is_surplus_for(field, before, found, before[i], places)
    == is_surplus_for(field, after, found, after[i], places)

  totals_move_together(before, after, check, whole, before[i].plot.variety)
}

proof fn surpluses_stay(
  field: Field,
  before: [Reading],
  after: [Reading],
  check: Variety,
  whole: Int,
  places: Places,
) {
  require is_shifted(before, after, check, whole)
  claim surpluses(field, after, places) == surpluses(field, before, places)

  first = surpluses(field, before, places)
  second = surpluses(field, after, places)
  prove every found in first { second.has(found) } by {
    surplus_stays(field, before, after, check, whole, places, found.number - 1, found)
  }

  prove every found in second { first.has(found) } by {
    surplus_stays(field, before, after, check, whole, places, found.number - 1, found)
  }

  same_members_sorted(first, second, (a, b) => a.number < b.number)
}
