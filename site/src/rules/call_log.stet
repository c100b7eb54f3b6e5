// The calls of a dance or of a draft, with their undo and redo.
import extra/undo
import ./calls { Call }
import ./dance { Dance }

// All that a player can do to their calls. `change` puts another call in place of an earlier one.
pub type Order = call(Call) | change(index: Int, call: Call) | undo | redo | start_again

pub type CallLog { pub readonly calls: List<Call>, steps: undo.History<List<Call>> }

// Only calls are saved, so a log that goes on from a save takes them back one at a time, and has
// nothing to redo.
pub fn CallLog.new(calls: [Call], most_undos: Size = 1000) -> CallLog {
  var steps = undo.History<List<Call>>.new(most_undos)
  for count in 0..calls.size { steps.record(calls[..count]) }
  CallLog { calls, steps }
}

pub fn CallLog.can_undo(self) -> Bool { @steps.can_undo() }

// `danced` is the dance that these calls give. An order that alters them is one step for Undo.
// Returns false if there was nothing to undo or to redo.
pub fn CallLog.obey(edit self, order: Order, danced: Dance) -> Bool {
  require danced.history == @calls

  match order {
    :call(call) => @steps.change(edit @calls, it => it.push(call))
    :change(index, call) =>
      @steps.change(edit @calls, it => it = danced.with_call(index, call).history)
    :undo => return @steps.undo(edit @calls)
    :redo => return @steps.redo(edit @calls)
    :start_again => @steps.change(edit @calls, it => it.clear())
  }

  true
}

// Undo forgets its oldest steps and doesn't show the rest, so they're tried on a copy.
pub fn CallLog.left_by_undos(self) -> List<List<Call>> {
  var trial = copy @steps, left = List<Call>(), earlier = List<List<Call>>()
  while trial.undo(edit left) { earlier.push(left) }
  earlier
}
