import ./log { SkipLog }

// Returns a log of "entry 0", "entry 1" and so on, with "forged" in place of one of them if asked.
pub fn log_of(size: Size, forged_at: Int? = none) -> SkipLog {
  var log = SkipLog.new()
  for position in 0..size {
    _ = log.append(if forged_at == position { "forged" } else { "entry {position}" })
  }

  log
}
