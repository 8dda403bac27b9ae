// There's a numbered night for each phase of the moon, which is full halfway through them. The
// dated nights go round the same phases.
import math { tau }
import ../plans

// A moon of radius 1, around the origin.
pub view Moon(night: Int) {
  <circle class="moon-dark" r="1"/>
  <path class="moon-lit" d={lit_part(night)}/>
}

// The lit part lies between one edge of the disc and half an ellipse.
fn lit_part(night: Int) -> Text {
  // The phases start and end a little way from the new moon, so that there's always one to see.
  phase = (night - 1) % plans.numbered.size + 1
  age = (F64(phase) + 3.0) / F64(plans.numbered.size + 7)
  bulge = (age * tau).cos()
  is_waxing = age < 0.5
  edge_sweep = if is_waxing { 1 } else { 0 }
  shadow_sweep = if (bulge > 0.0) == is_waxing { 0 } else { 1 }
  "M0 -1A1 1 0 0 {edge_sweep} 0 1A{bulge.abs().to_fixed(2)} 1 0 0 {shadow_sweep} 0 -1Z"
}

expect lit_part(1) == "M0 -1A1 1 0 0 1 0 1A0.75 1 0 0 0 0 -1Z"
expect lit_part(14) == "M0 -1A1 1 0 0 1 0 1A1.00 1 0 0 1 0 -1Z"
expect lit_part(28 * 744 + 14) == lit_part(14)
expect lit_part(28) == "M0 -1A1 1 0 0 0 0 1A0.75 1 0 0 1 0 -1Z"
