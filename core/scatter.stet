// Adds the scatter of split counts to their errors.
//
// Each of an old bin's N events lands in one place, so the new counts are multinomial. A share p
// has a variance of N * p * (1 - p), and two shares have a covariance of -N * p * q. That's the
// same as dividing the events between two halves of the places, then within each half, and so on.
// Each division is one independent source, which gives to one half what it takes from the other. So
// the pieces rejoin with no scatter, and each of n pieces needs about log n terms.
import ./field { Field }
import ./mapping { Mapping }
import ./numbering { position }
import ./pools
import ./sources { Effect }
import ./sum { Sum }
import ./uncertainty { Uncertainty }

// The fair count that an old bin sends to one new bin, which is above 0. With no target, it's all
// that's outside or withheld.
data Delivery { target: Size?, count: F64 }

// The field has the same counts as floats, and the errors are those of the new bins.
pub fn added(take errors: Uncertainty, field: Field, counts: [Int]) -> Uncertainty {
  claim result.is_at_least(old errors)

  // Counts that have the same shares scatter as their total would.
  if pools.totals(field, counts) is some(totals) {
    add_for_pools(edit errors, Field { ..field, values: totals.values })
  } else {
    for bin in 0..field.values.size {
      deliveries = deliveries_of(field, bin, errors)
      add_halvings(edit errors, deliveries, span => halve_deliveries(span, field.mapping))
    }
  }

  errors
}

// Divides each pool among the bins of the joined grid, and then divides all that each of those got.
//
// Along each axis that's joined, a region draws on up to three runs of cells: those inside it, and
// the cell that its edge cuts at either end. On a map that makes three by three pools, and each of
// the region's days would otherwise need the terms of all nine.
fn add_for_pools(edit errors: Uncertainty, field: Field) {
  claim errors.is_at_least(old errors)

  var joined = Map<Int?, List<Delivery>>()
  for bin in 0..field.values.size {
    places = deliveries_of(field, bin, errors).group_by(delivery => {
      delivery.target.map(target => joined_bin(field.mapping, bin, target))
    })

    add_halvings(edit errors, places.values(), halve_places)
    for place, deliveries in places {
      edit gathered = joined.get_or_insert(place, [])
      gathered = merged(gathered + deliveries)
    }
  }

  for _, deliveries in joined {
    add_halvings(edit errors, deliveries, span => halve_deliveries(span, field.mapping))
  }
}

// The joined grid has the new edges of each axis that gets fewer bins, and the old edges of the
// others. Returns its bin that holds the overlap of an old bin and a new one.
fn joined_bin(mapping: Mapping, old_bin: Int, new_bin: Int) -> Int {
  var joined = 0
  for axis, from in mapping.old_axes {
    (before, after) = (from.bin_count(), mapping.new_axes[axis].bin_count())
    joined = if after < before {
      joined * after + position(mapping.new_axes, new_bin, axis)
    } else {
      joined * before + position(mapping.old_axes, old_bin, axis)
    }
  }

  joined
}

// A cut before the item at `middle`, and how events that cross it by chance move the new bins.
data Halving { middle: Int, effects: List<Effect> }

// Adds a source for halving the items, then for halving each half, and so on down to single items.
fn add_halvings<T>(edit errors: Uncertainty, items: [T], halve: fn([T]) -> Halving) {
  claim terminates
  claim errors.is_at_least(old errors)

  if items.size < 2 { return }

  Halving { middle, effects } = halve(items)
  if not (0 < middle < items.size) { panic("neither half is empty") }
  errors.add_source(effects)

  // allow(deep-input): Each level halves the items, or their span along an axis.
  add_halvings(edit errors, items[..middle], halve)
  add_halvings(edit errors, items[middle..], halve)
}

// Each place is a bin of the joined grid, whose deliveries stay together.
fn halve_places(places: [List<Delivery>]) -> Halving {
  middle = places.size / 2
  deliveries = places.flat_map(place => place)
  Halving { middle, effects: effects_of(deliveries, places[..middle].sum(place => place.size)) }
}

fn halve_deliveries(deliveries: [Delivery], mapping: Mapping) -> Halving {
  middle = middle_of(deliveries, mapping)
  Halving { middle, effects: effects_of(deliveries, middle) }
}

fn deliveries_of(field: Field, bin: Int, errors: Uncertainty) -> List<Delivery> {
  var deliveries = field.parts(bin).map(part => {
    is_kept = part.overlap.target is some(target) and errors.error(target) is not none
    Delivery { target: if is_kept { part.overlap.target } else { none }, count: part.amount() }
  })

  deliveries.retain(delivery => delivery.count > 0.0)
  merged(deliveries)
}

// Returns one delivery for each target, in order.
fn merged(take deliveries: List<Delivery>) -> List<Delivery> {
  deliveries.sort_by_int(delivery => delivery.target else Int.max_value())
  deliveries
    .chunks_by(delivery => delivery.target)
    .map(run => Delivery { target: run[0].target, count: total(run) })
}

// Returns the effects of the source that moves events between the deliveries before `middle` and
// the rest.
fn effects_of(deliveries: [Delivery], middle: Int) -> List<Effect> {
  (first, second) = (total(deliveries[..middle]), total(deliveries[middle..]))

  // This is the root of N * p * (1 - p), in a form that keeps its digits if p is nearly 0 or 1.
  deviation = (min(first, second) * (max(first, second) / (first + second))).sqrt()

  var effects = List<Effect>()
  for at, Delivery { target, count } in deliveries {
    share = if at < middle { count / first } else { -count / second }
    if target is some(bin) { effects.push(Effect { bin, deviation: share * deviation }) }
  }

  effects
}

// Halves the deliveries across the first axis along which they differ. Any other cut would give the
// same errors, but this one cuts every row alike, so that a later sum over rows has few sources.
fn middle_of(deliveries: [Delivery], mapping: Mapping) -> Int {
  first = deliveries[0].target else panic("only the last delivery may have no target")
  last = deliveries[deliveries.size - 1].target else return deliveries.size - 1

  var stride = Int(mapping.new_bin_count)
  for axis in mapping.new_axes {
    stride /= axis.bin_count()
    if first / stride < last / stride {
      cut = (first / stride + last / stride + 1) / 2 * stride
      return deliveries.partition_point(delivery => delivery.target is some(bin) and bin < cut)
    }
  }

  panic("no two deliveries have the same target")
}

// A plain sum of many deliveries would be too far off for their scatter to cancel.
fn total(deliveries: [Delivery]) -> F64 {
  var sum = Sum()
  for delivery in deliveries { sum.add(delivery.count) }
  sum.value()
}
