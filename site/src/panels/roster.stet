// Each dancer's lag and next step, and whether they're on their mark.
import icons { Icon }
import ../rules/beat { Dancer }
import ../rules/cast { Member }
import ../rules/dance { Cue, Dance }
import ../rules/green { Pose }
import ../rules/words
import ./call_icon { CallIcon }
import ./token { Token }

pub view Roster(dance: Dance) {
  <section class="roster panel">
    <header>
      <h3>"The side"</h3>
      if not dance.figure.marks.is_empty() {
        <p class="placed">"{dance.placed_count()} of {dance.dancers.size} in formation"</p>
      }
    </header>
    <ul>
      for i, dancer in dance.dancers key i {
        <Line
          member={cast.member(i)}
          dancer={dancer}
          cue={dance.cue(dancer.lag)}
          mark={dance.figure.marks.get(i)}
        />
      }
    </ul>
  </section>
}

view Line(member: Member, dancer: Dancer, cue: Cue, mark: Pose?) {
  <li>
    <Token member={member}/>
    <strong>{member.title}</strong>
    <span class="lag">{words.lag(dancer.lag)}</span>
    <span class="cue" class.muted={cue is not :repeats(_)}>
      if cue is :repeats(call) { <CallIcon call={call}/> }
      {words.cue(cue)}
    </span>
    if dancer.pose == mark {
      <span class="tick" role="img" aria-label="{member.title} is in formation">
        <Icon name={icons.check}/>
      </span>
    }
    <span class="sr-only">{words.whereabouts(dancer.pose, mark)}</span>
  </li>
}
