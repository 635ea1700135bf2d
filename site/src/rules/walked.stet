// The lanes that evidence may use. A district is made with all of them in mind, and a hint with
// only those that she has walked.
import ./roads { Roads, Step }

pub type Walked = every_lane | only(Set<Step>)

pub fn Walked.has(self, step: Step) -> Bool {
  match self {
    :every_lane => true
    :only(steps) => steps.has(step)
  }
}

pub spec fn Walked.includes(self, fewer: Walked, roads: Roads) -> Bool {
  every step: Step {
    if roads.has_exit(step.place, step.exit) and fewer.has(step) { @has(step) }
  }
}
