// Shows that cutting the sorted walk into stretches splits nothing.
part of walk

// The walk never goes back to a door, floor, building or block that it has left.
proof fn runs_are_whole(stops: [Stop], grain: Grain) {
  decreases stops.size

  spec runs = stops.chunks_by(stop => coarsened(stop.address, grain))
  claim every run in runs { is_one_piece(run, grain) }
  claim every run in runs {
    every stop in run {
      any other in stops { other.address == stop.address }
    }
  }

  claim if is_in_walking_order(stops) { keeps_whole(runs, grain) }

  if stops.size > 0 {
    end = runs[0].size
    prove identical(runs[0], stops[..end])
    prove identical(runs[1..], stops[end..].chunks_by(stop => coarsened(stop.address, grain)))
    runs_are_whole(stops[end..], grain)
    prove every stop in stops {
      (coarsened(stop.address, grain) == coarsened(stops[0].address, grain))
        == are_together(stops[0].address, stop.address, grain)
    }

    if is_in_walking_order(stops) and end < stops.size {
      prove not are_together(stops[0].address, stops[end].address, grain)

      // The next stop has moved on, and every later one comes after that.
      prove every at in end + 1..stops.size {
        not are_together(stops[0].address, stops[at].address, grain)
      }

      prove every later in 1..runs.size { are_separate(runs[0], runs[later], grain) }
    }
  }
}
