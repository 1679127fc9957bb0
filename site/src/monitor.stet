// A monitor is given one reading a second, and trips when enough bad ones have come in a row.

pub const longest_wait = 30

// How many bad readings in a row it takes to trip.
pub type Wait = Int where 1 <= it <= longest_wait

pub data Setting { wait: Wait, is_enabled: Bool = true }

pub type Monitor {
  pub setting: Setting,
  // Whether the reading was bad, for each second since launch.
  pub readonly readings: List<Bool> = [],
  // The setting that each of those readings was judged by.
  pub readonly settings: ProofOnly<List<Setting>> = proof_only([]),
  pub readonly count: Size = 0,
}
  // What has been counted is an unbroken run of bad readings, up to the latest.
  claim @count <= @readings.size
  claim every second in @readings.size - @count..@readings.size { @readings[second] }
  // It was enabled for all of that run.
  claim @settings.size == @readings.size
  claim every second in @readings.size - @count..@readings.size { @settings[second].is_enabled }

pub fn Monitor.new(wait: Wait) -> Monitor { Monitor { setting: Setting { wait } } }

// Returns true if this reading trips the monitor. One that's `is_answered` already has its recovery
// waiting or running, and doesn't count until that's over.
pub fn Monitor.observe(edit self, is_bad: Bool, is_answered: Bool) -> Bool {
  spec is_counted = is_bad and (old @setting).is_enabled and not is_answered
  claim result == (is_counted and old @count + 1 >= @setting.wait)
  claim @count == if is_counted and not result { old @count + 1 } else { 0 }
  claim @readings == old @readings + [is_bad] and @setting == old @setting
  claim @settings == old @settings + [@setting]

  // It never trips on a run that's too short, or that has a good reading in it.
  claim if result { ends_badly(@readings, @setting.wait) }
  claim if result {
    @was_enabled(@readings.size - @setting.wait, @readings.size - 1)
  }

  @readings.push(is_bad)
  @settings = proof_only(@settings + [@setting])
  @count = if is_bad and @setting.is_enabled and not is_answered { @count + 1 } else { 0 }
  if @count < @setting.wait { return false }
  @count = 0
  true
}

spec fn ends_badly(readings: [Bool], length: Int) -> Bool {
  length <= readings.size
    and every second in readings.size - length..readings.size { readings[second] }
}

pub spec fn Monitor.was_enabled(self, first: Int, last: Int) -> Bool {
  every second in first..=last {
    0 <= second < @settings.size and @settings[second].is_enabled
  }
}

// A monitor that's switched off forgets what it had counted. A new wait keeps the count.
pub fn Monitor.set_enabled(edit self, is_enabled: Bool) {
  claim @count == if is_enabled { old @count } else { 0 }
  claim @setting == Setting { wait: old @setting.wait, is_enabled }

  @setting.is_enabled = is_enabled
  if not is_enabled { @count = 0 }
}
