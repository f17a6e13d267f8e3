// The changes to the cages and the chart that "Undo" can take back.
import ./study { Study }

// `steps` has the study as it was before each change, with the latest last.
pub type History { pub readonly steps: List<Study> }

pub fn History.new() -> History {
  claim result.steps.is_empty()

  History { steps: [] }
}

// Is told of each move, by the study before it and after it.
pub fn History.note(edit self, before: Study, after: Study) {
  if after.phase != before.phase and after.phase != :dusk {
    // Neither a dawn nor presenting can be gone back over.
    @steps.clear()
  } else if after.plan != before.plan or after.chart() != before.chart() {
    @steps.push(before)
  }
}

pub fn History.undo(edit self, edit study: Study) {
  if @steps.pop() is some(earlier) { study.restore(earlier) }
}
