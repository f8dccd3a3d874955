// Reads the time and memory that this process has used, for the scripts.

import unix { Process }

pub fn micros_used() -> Int {
  :ok(micros, _, _) = Process.resource_usage() else panic("the system reports processor time")
  micros
}

pub fn peak_bytes() -> Int {
  :ok(_, _, peak) = Process.resource_usage() else panic("the system reports peak memory")
  peak
}
