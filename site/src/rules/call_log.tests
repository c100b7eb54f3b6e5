import ./answers { called }
import ./programme

// Returns the calls that these orders leave in Shepherd's Hey, or none if one found nothing to do.
fn after(saved: Str, orders: [Order]) -> Text? {
  var log = CallLog(called(saved))
  for order in orders {
    if not log.obey(order, dance.replay(programme.pieces[0].figure, log.calls)) { return none }
  }

  calls.write(log.calls)
}

test after {
  "HL", [:call(:back)]                => "HLB"
  "HL", [:undo]                       => "H"
  "HL", [:undo, :undo, :undo]         => none
  "HL", [:redo]                       => none
  "HL", [:undo, :redo]                => "HL"
  "HL", [:undo, :call(:back), :redo]  => none
  "HL", [:change(0, :right)]          => "RL"
  "HL", [:change(0, :right), :undo]   => "HL"
  "HLHRLL", [:change(1, :hop)]        => "HHHR"
  "HLHRLL", [:change(1, :hop), :undo] => "HLHRLL"
  "HL", [:start_again]                => ""
  "HL", [:start_again, :undo]         => "HL"
  "H", [:undo, :start_again, :redo]   => "H"
}

expect CallLog(called("HLB")).left_by_undos() == [called("HL"), called("H"), called("")]
expect CallLog(called("HLB"), most_undos: 2).left_by_undos() == [called("HL"), called("H")]
