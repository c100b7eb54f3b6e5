# Dancers a Beat Behind

A puzzle in a web page. You call hops and turns to a morris side, but Ada obeys the latest call, Ben
the one before, and Old Col is three calls behind. Get everyone into the closing formation in as few
calls as you can, and then watch the whole dance to a jig.

It's written in Stet, whose pages are experimental. It has only been tried in Chromium.

    stet run --watch    # serves it at http://127.0.0.1:8080, and needs Node 22.15 or later
    stet prove          # proves the rules
    stet test           # runs the tests, some of them in Chromium
    stet release        # writes the site to site/dist

## Playing

Call with the four buttons or the arrow keys, and rest the pointer on a button to preview it. The
ribbon under the green has the calls so far, with each dancer under the one that they'll do next.
Z undoes, Y redoes, R starts again and H gives a hint.

There are twelve dances, for three to six dancers. Par is the fewest calls possible, and earns a gold
rosette. Up to three more earns silver, and any other finish bronze. The browser keeps your best
finish of each dance, but not one that's half called. "Copy link" gives a friend your dance to watch
or to match, and earns them no rosette.

## The rules

From the brief:

1. Each dancer performs exactly the call that their displayed lag points to in the history.
2. Dancers who aim for the same spot both stay put.
3. Dancers who bump lose a count, and a clash of sticks brings a pair back into time.
4. The formation counts only when every position and facing matches on the same beat.

Decided here, where the brief is silent:

- The calls are hop, hop back, turn left and turn right, each by the dancer's own facing. A dancer
  whose lag points before the first call waits.
- A hop is a bump if someone else aims for that spot, stays on it, or comes the other way. Only those
  who were hopping lose a count. A hop at the edge or an obstacle stays put, and costs nothing.
- The lost count points a dancer at the same hop again, and lag has no limit. So two who hop for the
  same spot go on bumping until a clash frees one of them. The page says so when it happens, and the
  dance Trunkles makes use of it.
- Neighbours who end a beat face to face clash. Both lags become 0, even if they bumped on that beat.
- Each dancer has a mark of their own. The dance ends as soon as all are on theirs, even if some have
  calls still to catch up on.

## What's proved, and what's tested

These are proved for any side, green and history, by the claims in site/src/rules/beat.stet and
dance.stet. The proofs cover calls that return, and don't rule out a panic.

- The call that a dancer performs is the one that their lag points to, and is the cue that the rules
  gave for them before the beat.
- Dancers who aim for the same spot stay put. Nobody shares a spot, passes through another dancer,
  leaves the green or stands on an obstacle.
- A dancer only bumps if another aims for the same spot, or is held on it by a bump of their own.
- A lag changes only by a bump, which adds one, or by a clash, which makes it 0. Just those who end a
  beat face to face clash.
- A dance is finished just when every dancer's spot and facing match their mark, and it then takes no
  more calls.

These are only tested:

- Which way each hop and turn goes, and that a ring of four dancers can go round without a bump.
- That every dance can be finished at par and in no fewer calls, and that hints lead to a finish.
- All that the page shows: the green, the ribbon, the roster, the commentary, the preview, the
  performance and its score. Page tests read these back, and compare them with answers worked by hand.
- Undo, the keyboard, saving and links. A saved or linked dance is replayed every time that it's read,
  and is ignored unless it finishes.

The animations were checked by eye. A test plays the sound without an error, but nobody has listened
to it.

## The code

| In site/src | What it has |
|-|-|
| rules/ | The rules, the dances, the search for hints and the page's sentences, with no vars or views |
| game.stet, show.stet | The dance that's being called, and the performance of a finished one |
| saved.stet, sharing.stet, keys.stet, sound.stet | Storage, links, the keyboard and Web Audio |
| stage/ | The SVG picture. site/motion.css animates it |
| panels/ | The controls and dialogs round it |

To add a dance, draw it in rules/programme.stet, and put a shortest answer in rules/answers.tests.

The page uses Stet's look, icons, dialog, toasts, shortcuts and extra/undo. It leaves extra/data_table,
since the score is a drawing and the roster a short list in a fixed order, with nothing to sort or
filter. It leaves tooltips too, since resting on a call already shows its preview.
