#!/bin/sh
# Each kind gets a process of its own, since memory that one trial frees can add to the next's peak.
# Under `stet run`, the peak would be the compiler's.
set -e
stet build --dev test/trials/twin_lists.stet -o tmp/twin_lists
for lists in short just_grown long computed copied; do
  tmp/twin_lists "$lists"
done
