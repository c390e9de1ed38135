// The canyon's colors through the day. `hour` is 0 at dawn and 1 at sunset, and night has fallen by
// `midnight`.
import ./color { Color, rgb }

pub const midnight = 1.25

pub data Light {
  zenith: Color,
  horizon: Color,
  cliff: Color,
  rock: Color,
  shade: Color,
  water: Color,
}

table Time | hour: F64 | zenith: Int | horizon: Int | cliff: Int | rock: Int | shade: Int
    | water: Int {
  dawn      | 0.0      | 0x5a8fcb | 0xffdcb4 | 0xb9767c | 0xc9633f | 0x6e3040 | 0x3a97a3
  morning   | 0.25     | 0x3f9bdc | 0xdff1ee | 0xcd8f7a | 0xd46f3f | 0x7d3a38 | 0x23a3ab
  afternoon | 0.65     | 0x4a8fd0 | 0xffe6b8 | 0xd08a68 | 0xd4683a | 0x7a3334 | 0x2a98a0
  sunset    | 1.0      | 0x453a80 | 0xff9558 | 0x8c4562 | 0xa6452f | 0x46203a | 0x52568c
  night     | midnight | 0x090e2a | 0x35407c | 0x222855 | 0x463a63 | 0x1d1a3a | 0x1a2c58
}

pub fn Light.at(hour: F64) -> Light {
  from = Time.all.last_where(time => time.hour <= hour) else :dawn
  to = Time.all.first_where(time => time.hour > hour) else :night
  share = if from == to { 0.0 } else { (hour - from.hour) / (to.hour - from.hour) }
  Light {
    zenith: rgb(from.zenith).mix(rgb(to.zenith), share),
    horizon: rgb(from.horizon).mix(rgb(to.horizon), share),
    cliff: rgb(from.cliff).mix(rgb(to.cliff), share),
    rock: rgb(from.rock).mix(rgb(to.rock), share),
    shade: rgb(from.shade).mix(rgb(to.shade), share),
    water: rgb(from.water).mix(rgb(to.water), share),
  }
}

// How far night has fallen, from 0 to 1.
pub fn darkness(hour: F64) -> F64 { ((hour - 0.95) / (midnight - 0.95)).clamp(0.0, 1.0) }

expect Light.at(0.0).zenith == rgb(0x5a8fcb)
expect Light.at(1.125).water == rgb(0x364172)
expect Light.at(9.0).zenith == rgb(0x090e2a)
