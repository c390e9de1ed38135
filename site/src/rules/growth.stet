// How a night's growth is divided between the chick's halves, and how strong that makes them.
import json { Json }

pub const nightly_growth = 100

// A number for each half, such as the joules of work that it did or the points that it has grown.
pub data Halves { eagle: Size = 0, lion: Size = 0 }
pub Halves is Json

pub fn Halves.is_zero(self) -> Bool { @eagle == 0 and @lion == 0 }

// Divides one night's growth in proportion to the day's work, to the nearest point.
pub fn divide(work: Halves) -> Halves {
  spec total = work.eagle + work.lion
  claim result.eagle + result.lion == if total == 0 { 0 } else { nightly_growth }
  claim 2 * (result.eagle * total - nightly_growth * work.eagle).abs() <= total
  claim 2 * (result.lion * total - nightly_growth * work.lion).abs() <= total

  // A half never loses out to one that did less, and never grows from doing nothing.
  claim if work.eagle >= work.lion { result.eagle >= result.lion }
  claim if work.lion >= work.eagle { result.lion >= result.eagle }
  claim if work.eagle == 0 { result.eagle == 0 }
  claim if work.lion == 0 { result.lion == 0 }

  if work.is_zero() { return Halves {} }
  both = i128(work.eagle) + work.lion
  eagle = Int((2 * nightly_growth * i128(work.eagle) + both) / (2 * both))
  Halves { eagle, lion: nightly_growth - eagle }
}

// How strong each half is, where a hatchling's is 1.
pub data Build { eagle: F64 = 1.0, lion: F64 = 1.0 }
pub Build is Json

pub fn Build.after(growth: Halves) -> Build {
  // Each half's strength comes from its own growth, and no number of nights takes it past 220%.
  claim result.eagle == strength(growth.eagle) and result.lion == strength(growth.lion)
  claim 1.0 <= result.eagle <= 2.2 + 1e-9 and 1.0 <= result.lion <= 2.2 + 1e-9

  Build { eagle: strength(growth.eagle), lion: strength(growth.lion) }
}

// Each point adds less than the last, so that no number of nights makes a chick too strong to
// finish a stretch. The pilots in stretches.tests try that.
fn strength(points: Size) -> F64 { 1.0 + 1.2 * F64(points) / (F64(points) + 900.0) }

// A strength as the cards write it, such as "112%".
pub fn percent(share: F64) -> Text { "{(100.0 * share).to_fixed(0)}%" }

// A half that has grown more is never the weaker for it, beyond rounding.
pub proof fn growth_never_weakens(fewer: Size, more: Size) {
  claim if fewer <= more { strength(fewer) <= strength(more) + 1e-9 }
}
