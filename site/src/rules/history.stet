// The changes to the cages and the chart that "Undo" can take back.
import ./study { Study, follows }

// `steps` has the study as it was before each change, with the latest last.
pub type History { pub readonly steps: List<Study> }

// Whether two studies have exactly the same cages and chart.
spec fn has_same_work(one: Study, other: Study) -> Bool {
  one.plan == other.plan and one.sketch == other.sketch and one.crosses == other.crosses
}

// Every step is from since the study's latest dawn, and can be put back whole.
pub spec fn History.leads_to(self, study: Study) -> Bool {
  every step in @steps {
    step.square == study.square
      and step.nights == study.nights
      and study.phase != :presented
      and (study.phase == :dusk or step.plan == study.plan)
  }
}

pub fn History.new() -> History {
  claim result.steps.is_empty()

  History { steps: [] }
}

// Is told of each move, by the study before it and after it.
pub fn History.note(edit self, before: Study, after: Study) {
  claim @steps
    == if after.phase is :dawn | :presented and after.phase != before.phase {
      []
    } else if has_same_work(before, after) {
      old @steps
    } else {
      old @steps + [before]
    }

  claim if old @leads_to(before) and follows(before, after) { @leads_to(after) }

  if after.phase != before.phase and after.phase != :dusk {
    // Neither a dawn nor presenting can be gone back over.
    @steps.clear()
  } else if after.plan != before.plan or after.chart() != before.chart() {
    @steps.push(before)
  }
}

pub fn History.undo(edit self, edit study: Study) {
  claim if old @steps.last() is some(latest) {
    @steps + [latest] == old @steps
      and (not (old self).leads_to(old study) or has_same_work(study, latest))
  } else {
    @steps.is_empty() and study == old study
  }

  claim if (old self).leads_to(old study) { @leads_to(study) }

  // It gives back no star and no night, and can't mend a web that has been presented.
  claim study.is_helped == old study.is_helped and study.phase == old study.phase
  claim follows(old study, study) and study.nights == old study.nights

  if @steps.pop() is some(earlier) { study.restore(earlier) }
}

// This is only for the proof below, since a claim can't edit a value.
fn noted_and_undone(history: History, before: Study, after: Study) -> (History, Study) {
  var later = history, study = after
  later.note(before, after)
  later.undo(edit study)
  (later, study)
}

// The history is left as it was too, so the next undo takes back the change before this one.
pub proof fn undo_takes_back_a_change(history: History, before: Study, after: Study) {
  require history.leads_to(before) and follows(before, after)
  require after.phase == before.phase and after.nights == before.nights
  require not has_same_work(before, after)
  claim has_same_work(noted_and_undone(history, before, after).1, before)
  claim noted_and_undone(history, before, after).0 == history
}
