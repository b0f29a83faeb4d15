// Shows that cutting the sorted walk into stretches splits nothing.
part of walk

// The walk never goes back to a group, door, floor, building or block that it has left.
proof fn runs_are_whole(stops: [Stop], unit: Unit) {
  decreases stops.size

  spec runs = stops.chunks_by(stop => unit_of(stop, unit))
  claim every run in runs { is_one_piece(run, unit) }
  claim every run in runs {
    every stop in run {
      any other in stops { other.address == stop.address and other.group == stop.group }
    }
  }

  claim if is_in_walking_order(stops) { keeps_whole(runs, unit) }
  claim if is_in_walking_order(stops) {
    every run in runs { is_in_walking_order(run) }
  }

  if stops.size > 0 {
    end = runs[0].size
    prove identical(runs[0], stops[..end])
    prove identical(runs[1..], stops[end..].chunks_by(stop => unit_of(stop, unit)))
    runs_are_whole(stops[end..], unit)
    prove every stop in stops {
      (unit_of(stop, unit) == unit_of(stops[0], unit)) == are_together(stops[0], stop, unit)
    }

    if is_in_walking_order(stops) and end < stops.size {
      prove not are_together(stops[0], stops[end], unit)

      // The next stop has moved on, and every later one comes after that.
      prove every at in end + 1..stops.size { not are_together(stops[0], stops[at], unit) }

      prove every later in 1..runs.size { are_separate(runs[0], runs[later], unit) }
    }
  }
}
