// Numbers that look random but are the same in every frame, for scattering scenery.

// A number from 0 to 1 for each whole number. Different `salt`s give unrelated sequences.
pub fn scatter(n: Int, salt: Int) -> F64 {
  ((F64(n) * 12.9898 + F64(salt) * 78.233).sin() * 43758.5453).floor_mod(1.0)
}

// The same, with a smooth curve between the whole numbers.
pub fn wander(x: F64, salt: Int) -> F64 {
  n = cell(x)
  scatter(n, salt) + (scatter(n + 1, salt) - scatter(n, salt)) * smooth(x - F64(n))
}

pub fn cell(x: F64) -> Int { x.floor().to_int_clamped(-1_000_000_000, 1_000_000_000) }

// Rises from 0 to 1 as `x` does, gently at both ends.
pub fn smooth(x: F64) -> F64 {
  t = x.clamp(0.0, 1.0)
  t * t * (3.0 - 2.0 * t)
}
