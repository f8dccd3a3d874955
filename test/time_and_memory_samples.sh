#!/bin/sh
# Each trial gets a process of its own, so that the time and the peak memory are its own.
set -e
stet build test/trials/large_samples.stet -o tmp/large_samples
for trial in many_orders equal_laps varied_laps long_path; do
  tmp/large_samples "$trial"
done
