// Decides which of several known powers a step fits best, and when two fit equally well.
import ./meter { Watts }

// Whether `candidate` is within `tolerance` of `watts`, and none of `all` is clearly closer. If
// this is true of two candidates, they fit equally well.
pub fn is_best(watts: Watts, candidate: Watts, all: [Watts], tolerance: Watts) -> Bool {
  distance = (candidate - watts).abs()
  distance <= tolerance and all.all(other => distance <= (other - watts).abs() + tie_margin(watts))
}

// Noise alone can make one candidate look this much closer than another.
fn tie_margin(watts: Watts) -> Watts { max(5, watts / 100) }

expect is_best(100, 110, [110], 10) and not is_best(100, 111, [111], 10)
expect is_best(100, 107, [98, 107], 10) and not is_best(100, 108, [98, 108], 10)
expect is_best(2000, 2030, [1990, 2030], 99) and not is_best(2000, 2031, [1990, 2031], 99)
