// The ranges that tests of several subjects draw their inputs from.

pub type Few = Int where 1 <= it <= 4
pub type Place = Int where 1 <= it <= 8
pub type Room = Int where 0 <= it <= 500

pub type Bytes = Int where 1 <= it <= 900
pub type DrawnWay = least | further(Bytes) | live

pub fn DrawnWay.setting(self) -> Text {
  match self {
    :least => "least"
    :further(bytes) => "{bytes}B"
    :live => "live"
  }
}
