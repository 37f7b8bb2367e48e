// Counts the page faults that a kernel's calls take, on Linux.

import io

fn faults_so_far() -> Int {
  stat = io.read("/proc/self/stat").utf8_lossy()
  stat.split(' ').get(9)?.to_int() else panic("the tenth field counts minor faults")
}

// The first reading takes faults of its own, so it's left out.
pub fn faults_during(work: fn()) -> Int {
  _ = faults_so_far()
  before = faults_so_far()
  work()
  faults_so_far() - before
}
