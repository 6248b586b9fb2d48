// The shrews, in the order that they wake up. Their times are in seconds.
import ./gut { Delay }
import ./ticks

pub table Name | label: Str | delay_seconds: u8 | wake_seconds: u8 | color: Literal {
  pip          | "Pip"      | 7                 | 0                | "#ffd166"
  bunga        | "Bunga"    | 12                | 1                | "#ff9ec4"
  kopi         | "Kopi"     | 9                 | 3                | "#7fd8ff"
  tupai        | "Tupai"    | 15                | 8                | "#c3a6ff"
  lada         | "Lada"     | 6                 | 18               | "#ff9166"
  embun        | "Embun"    | 11                | 32               | "#7df0d0"
  nenek        | "Nenek"    | 19                | 50               | "#ece7dc"
  kilat        | "Kilat"    | 8                 | 70               | "#cdf26b"
}

pub fn Name.delay(self) -> Delay { Int(@delay_seconds) * ticks.per_second }

pub fn Name.wakes_at(self) -> Int { Int(@wake_seconds) * ticks.per_second }
