// Whether a download that no longer matters is close enough to finish.

// The longest that such a download may keep its lane. A cancel throws away both the bytes and the
// connection, and a new connection can take about this long.
pub const grace = 200ms

// `size` is none if the server didn't give one.
pub data Progress { received: u32 = 0, size: u32? = none }

// It's worth finishing if, at its speed so far, it will end within the grace period.
pub fn is_worth_finishing(
  progress: Progress,
  running_for: Duration,
  abandoned_for: Duration,
) -> Bool {
  // One that has stalled can't hold a lane for long, however much of it has come.
  claim if abandoned_for >= 200ms { not result }

  // One that has brought nothing, or whose end isn't known, isn't waited for.
  claim if progress.received == 0 or progress.size is none { not result }

  size = progress.size else return false
  if progress.received == 0 or abandoned_for >= grace { return false }

  remaining = i128(size) - i128(progress.received)
  remaining * i128(running_for.micros())
    <= i128(progress.received) * i128((grace - abandoned_for).micros())
}

test is_worth_finishing {
  Progress { received: 90, size: 100 }, 900ms, 0ms   => true
  Progress { received: 90, size: 100 }, 900ms, 100ms => true
  Progress { received: 90, size: 100 }, 900ms, 101ms => false
  Progress { received: 90, size: 100 }, 9s, 0ms      => false
  Progress { received: 50, size: 100 }, 20ms, 0ms    => true
  Progress { received: 10, size: 100 }, 100ms, 0ms   => false
  Progress { received: 100, size: 100 }, 1h, 199ms   => true
}
