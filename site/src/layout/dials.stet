// What the dials are set to, and what that makes a length of track or a bend cost.
import json { Json }

pub type Setting = Int where 0 <= it <= 10

pub data Dials { compactness: Setting = 5, straightness: Setting = 5, bundling: Setting = 7 }
pub Dials is Json

// How many sites apart neighboring stations start out.
pub fn Dials.spacing(self) -> F64 { 1.9 - 0.08 * F64(@compactness) }

pub fn Dials.length_cost(self) -> F64 { 0.5 + 0.25 * F64(@compactness) }

// How hard stations are pulled toward the middle of the map.
pub fn Dials.gravity(self) -> F64 { 0.004 + 0.0016 * F64(@compactness * @compactness) }

pub fn Dials.bend_cost(self) -> F64 { 0.3 + 0.06 * F64(@straightness * @straightness) }

// What it costs to run beside another line, as a percentage of the cost of running alone.
pub fn Dials.shared_percent(self) -> Int {
  [400, 300, 220, 160, 120, 90, 65, 45, 35, 25, 15][@bundling]
}
