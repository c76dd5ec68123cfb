// A scale of chances on which each step to the left is ten times rarer, since estimates of small
// failures often differ by a factor of a hundred.
import ../../share/figures

// How far along a ruler a probability is, in percent. The ruler ends at certainty, and begins
// `decades` powers of ten below that.
pub fn position(probability: F64, decades: Int) -> F64 {
  (100.0 * (1.0 + probability.log10() / F64(decades))).round_to(1)
}

// Most rulers then have the same scale, and can be compared at a glance.
pub fn decades_to_show(lowest: F64) -> Int {
  if lowest >= 1e-6 { 6 } else { 9 }
}

// Its children are the marks on it.
pub view Ruler(decades: Int, children: view()) {
  step = decades / 3

  <div class="ruler">
    for power in 0..=decades {
      probability = F64.from_decimal(1, -power)
      <span class="tick" style.left="{position(probability, decades)}%" aria-hidden="true">
        if power % step == 0 {
          <small>
            if power == 0 { "Certain" } else { {figures.one_in(probability)} }
          </small>
        }
      </span>
    }
    children()
  </div>
}
