// Times a call, for the scripts that check a cost.

// Other programs can only slow a run down, so the fastest is nearest to the real cost.
pub fn fastest_of<E>(runs: Int, work: fn() -> Int fails E) -> Duration fails E {
  var fastest = 24h
  for _ in 0..runs {
    start = Clock.monotonic()
    if work() == 0 { panic("the work had no result") }
    fastest = min(fastest, Clock.monotonic() - start)
  }

  fastest
}
