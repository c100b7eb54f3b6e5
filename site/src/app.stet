import ./game
import ./keys
import ./panels/call_pad { CallPad }
import ./panels/ribbon { Ribbon }
import ./panels/roster { Roster }
import ./rules/commentary
import ./rules/programme
import ./stage/stage { Stage }

view Page() {
  <div class="page" on.keydown={keys.press(event)}>
    <header class="masthead"><h1>"Dancers a Beat Behind"</h1></header>
    <main>
      <Heading/>
      <div class="scene">
        <Stage dance={game.current} is_moving={game.is_moving} considered={game.considered}/>
        <Ribbon dance={game.current}/>
      </div>
      <div class="desk">
        <CallPad/>
        <p class="commentary" role="status">{commentary.of(game.current)}</p>
        <Roster dance={game.current}/>
      </div>
    </main>
  </div>
}

view Heading() {
  <div class="heading">
    <div>
      <p class="eyebrow">"Dance {game.piece.number()} of {programme.pieces.size}"</p>
      <h2>{game.piece.title}</h2>
    </div>
    <p class="tally">
      <strong>{game.current.history.size.with_noun("call", "calls")}</strong>
      <span>"par {game.piece.par}"</span>
    </p>
    <p class="advice">{game.piece.advice}</p>
  </div>
}
