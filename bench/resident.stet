// The program's resident memory, as Linux counts it.

import io

pub fn kilobytes_held() -> Int { read_status("VmRSS:") }

pub fn kilobytes_at_peak() -> Int { read_status("VmHWM:") }

fn read_status(name: Str) -> Int {
  for line in io.read_text("/proc/self/status").lines() {
    if line.words().list() is [first, amount, "kB"] and first == name {
      return amount.to_int() else panic("it's a number")
    }
  }

  panic("the status has no such line")
}
