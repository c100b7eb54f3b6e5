// The rules, for a player.
import icons { Icon }
import widgets/dialog
import widgets/shortcuts
import ../keys
import ../rules/cast { Member }
import ../rules/green { Facing, Pose, Spot }
import ../stage/costume { Costume }
import ../stage/ground

pub view HelpDialog(on.close) {
  <dialog.Dialog class="help" aria-label="How to play" on.close={on.close()}>
    <div class="dialog-top">
      <h2>"How to play"</h2>
      <button class="ghost icon" aria-label="Close" on.click={on.close()}>
        <Icon name={icons.x}/>
      </button>
    </div>
    <p>
      "Morris is an English folk dance, done by a small team, or side, with bells, sticks and "
      "handkerchiefs. You call the steps. The trouble is that not everyone is keeping up."
    </p>
    <Rule
      title="Every call echoes"
      sitters={[(:col, :east, -34), (:ben, :east, 0), (:ada, :east, 34)]}
    >
      "A dancer who is in time obeys your call at once. One who is 1 behind obeys the call "
      "before, and so on. Hops and turns go by the way that each is facing."
    </Rule>
    <Rule title="A bump costs a count" sitters={[(:eli, :south, 12), (:dot, :east, -12)]}>
      "Dancers who aim for the same spot both stay put. Whoever was hopping falls one more "
      "behind, and so tries that hop again. Hopping against the edge or a sheep costs nothing."
    </Rule>
    <Rule title="A clash puts it right" sitters={[(:fay, :east, -19), (:col, :west, 19)]}>
      "Two neighbours who end a beat face to face clash sticks. Both are in time again, and "
      "skip the calls that they had missed."
    </Rule>
    <Rule title="Finish together" sitters={[(:ada, :south, -26)]} has_mark={true}>
      "Everyone must be on their own mark, facing the way it points, on the same beat. Par is "
      "the fewest calls that can do it, and earns a gold rosette."
    </Rule>
    <Rule title="Look before you call" sitters={[(:ben, :south, 0)]}>
      "Arrows on the green can show what a call would do, without making it. Rest the pointer on "
      "its button, hold a finger on it for half a second, Tab to it, or hold Shift with its "
      "arrow key."
    </Rule>
    <Rule title="Mend a wrong call" sitters={[(:col, :south, 0)]}>
      "To change an earlier call and keep the rest, press it on the ribbon and choose another, "
      "and the side dances them all afresh. By keyboard, Tab to the latest call, go back with the "
      "left arrow and press Enter."
    </Rule>
    <div class="keys wide-only"><shortcuts.Sheet commands={keys.all}/></div>
  </dialog.Dialog>
}

// Each sitter in the picture is a member, the way they face, and how far across they stand.
view Rule(title: Str, sitters: [(Member, Facing, Int)], has_mark: Bool = false, children: view()) {
  <section>
    <svg viewBox="-62 -80 124 90" aria-hidden="true">
      if has_mark {
        <g transform="translate(-5 -52) scale(0.7)">
          <ground.Mark
            member={:ada}
            pose={Pose { spot: Spot { x: 0, y: 0 }, facing: :south }}
            state={:free}
          />
        </g>
      }
      for (member, facing, x) in sitters key x {
        <g transform="translate({x} 0)"><Costume member={member} facing={facing}/></g>
      }
    </svg>
    <div><h3>{title}</h3><p>children()</p></div>
  </section>
}
