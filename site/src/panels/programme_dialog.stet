// The list of dances, with the best that the player has done in each.
import icons { Icon }
import widgets/dialog
import ../game
import ../making
import ../rules/award
import ../rules/cast
import ../rules/figure { Figure }
import ../rules/programme { Piece }
import ../saved
import ../stage/ground
import ../stage/layout
import ../stage/props
import ./rosette { Rosette }

pub view ProgrammeDialog(on.close) {
  live danced = programme.pieces.count(piece => saved.best_dance(piece) is not none)

  action make_a_dance() {
    skip if running

    if making.has_draft {
      question = "Begin another, and lose the draft that you have?"
      if not await dialog.confirm(question, accept: "Begin another", is_destructive: true) {
        return
      }
    }

    making.begin()
    await on.close()
  }

  <dialog.Dialog class="programme" aria-label="The programme" on.close={on.close()}>
    <div class="dialog-top">
      <h2>"The programme"</h2>
      <p class="muted">"{@danced} of {programme.pieces.size} danced"</p>
      <button class="ghost icon" aria-label="Close" on.click={on.close()}>
        <Icon name={icons.x}/>
      </button>
    </div>
    <ol>
      for piece in programme.pieces { <Card piece={piece} on.choose={on.close()}/> }
    </ol>
    <section class="own" aria-label="Your dances" tabindex="-1">
      <header>
        <h3>"Your dances"</h3>
        if making.has_draft {
          <button
            on.click={
              making.resume()
              on.close()
            }
          >
            "Back to your draft"
          </button>
        }
        <button class="primary" on.click={make_a_dance()}>
          <Icon name={icons.plus}/>"Make a dance"
        </button>
      </header>
      if saved.own_pieces.is_empty() {
        <p class="muted">"None yet. Dances that you make, or that friends send, are kept here."</p>
      } else {
        <ol>
          for piece in saved.own_pieces { <Card piece={piece} on.choose={on.close()}/> }
        </ol>
      }
    </section>
  </dialog.Dialog>
}

view Card(piece: Piece, on.choose) {
  is_current = piece.id == game.piece.id
  best = saved.best_dance(piece)

  <li data-piece={piece.id}>
    <button
      class="plain piece"
      aria-label={piece.title}
      aria-current={if is_current { "true" }}
      autofocus={is_current}
      on.click={
        game.open(piece)
        on.choose()
      }
    >
      <Thumbnail figure={piece.figure}/>
      <strong class="title">
        if piece.number() is some(number) { "{number}. {piece.title}" } else { {piece.title} }
      </strong>
      <small>
        "Par {piece.par}" if best is some(danced) { " · best {danced.history.size}" }
      </small>
    </button>
    if best is some(danced) {
      <span class="prize"><Rosette award={award.earned(danced.history.size, piece.par)}/></span>
      <button
        class="ghost icon small watch"
        aria-label="Watch your best {piece.title}"
        on.click={
          game.watch_best(piece, danced)
          on.choose()
        }
      >
        <Icon name={icons.play}/>
      </button>
    }
    if piece.is_own() {
      <button
        class="ghost small remove"
        aria-label="Remove {piece.title}"
        on.click={ask_to_remove(piece)}
      >
        <Icon name={icons.trash_2}/>"Remove"
      </button>
    }
  </li>
}

action ask_to_remove(piece: Piece) {
  skip if running

  is_sure = await dialog.confirm(
    "Remove “{piece.title}”?",
    detail: "Your best, your calls and any friend’s dance of it go too.",
    accept: "Remove",
    is_destructive: true,
  )
  if is_sure { saved.remove(piece) }
}

view Thumbnail(figure: Figure) {
  (width, depth) = (figure.green.width * layout.spot_width, figure.green.height * layout.spot_depth)

  <svg viewBox="-24 -24 {width + 48} {depth + 48}" aria-hidden="true">
    <ground.Lawn green={figure.green}/>
    for i, mark in figure.marks key i {
      <path
        d={ground.pointer}
        transform="{layout.place(mark.spot)} {ground.slant} rotate({layout.degrees(mark.facing)}) scale(1.1)"
        fill={cast.member(i).color}
      />
    }
    for obstacle in figure.green.obstacles.sorted_by(it => it.spot.y) key obstacle.spot {
      <g data-prop={obstacle.prop.name} transform="{layout.place(obstacle.spot)} translate(0 6)">
        <props.Picture prop={obstacle.prop}/>
      </g>
    }
  </svg>
}
