# Dancers a Beat Behind

This is a puzzle in a web page. You call hops and turns to a side of morris dancers, but they don't all
keep up. Ada obeys the latest call, Ben obeys the one before, and Old Col is three calls behind. Your
aim is to get everyone into the closing formation in as few calls as you can, and then you watch the
whole dance to a jig. There are twelve dances, and you can make your own and send them to friends.

## Your first dance

The page is written in Stet, whose pages are experimental, and it has only been tried in Chromium. You
need Stet, and Node 22.15 or later. Run this in the project's folder:

    stet run --watch

Open http://127.0.0.1:8080. The first dance is Shepherd's Hey, and each dancer has a mark to reach on
the bottom row. Press Hop three times, and then Turn right. This is what each dancer does:

| You call | Ada, in time | Ben, 1 behind | Old Col, 3 behind |
|-|-|-|-|
| Hop | hops | waits | waits |
| Hop | hops | hops | waits |
| Hop | hops | hops | waits |
| Turn right | turns right | hops | hops |

Everyone is now on their mark. The page says "Danced in 4 calls", and gives you a gold rosette.

## The rules of the dance

SPEC.md gives the heart of these rules, and the details were decided here.

1. The calls are hop, hop back, turn left and turn right, and each goes by the dancer's own facing.
2. Each dancer performs exactly the call that their displayed lag points to in the history. A dancer
   whose lag points before the first call waits.
3. Dancers who aim for the same spot both stay put. A hop is a bump if someone else aims for that
   spot, stays on it, or comes the other way. A hop at the edge or an obstacle stays put too, but
   costs nothing.
4. Those who were hopping in a bump lose a count, which points them at the same hop again. Lag has no
   limit, so two who hop for the same spot go on bumping until a clash frees one of them. The page
   says so when it happens, and the dance Trunkles makes use of it.
5. Neighbours who end a beat face to face clash sticks, which brings them back into time. Both lags
   become 0, even if they bumped on that beat.
6. Each dancer has a mark of their own. The formation counts only when every position and facing
   matches on the same beat. The dance then ends, even if some have calls still to catch up on.

The twelve dances are for three to six dancers. Par is the fewest calls possible, and earns a gold
rosette. Up to three more calls earn silver, and any other finish earns bronze.

## Playing

Call with the four buttons or the arrow keys. Z undoes, as far as 1,000 steps, Y redoes, R starts again
and H gives a hint. A hint that would need more undos than are left says to start again.

The ribbon under the green has the calls so far, with each dancer under the one that they'll do next.
If you Tab to it, the left and right arrows scroll it. A dancer whose place is scrolled out of view has
their initial and lag at that edge. A mark that anyone stands on shows its initial and facing on a tag
at their feet. While a finished dance is performed, its score scrolls to each beat as it comes.

### Previewing a call

There are four ways to see what a call would do. If several are in use, the latest to begin shows, and
when it ends the one before it comes back.

- Rest the mouse on its button. A click calls, however slow it is.
- Hold a finger on its button. The preview begins after half a second, and lifting the finger then
  makes no call. A shorter tap calls.
- Hold Shift with its arrow key, until either is let go or the window loses the focus.
- Tab to its button. The focus from a click or a tap gives no preview.

### Changing an earlier call

While you call a dance or a draft, press a numbered call on the ribbon. An offer of the four calls
says which number you're changing, and marks the one that's there now. By keyboard, Tab goes from the
ribbon to its latest call, the left and right arrows go from call to call, and Enter or Space presses
one. In the offer, up and down choose. Once a call is changed, the arrows call again. Scrolling opens
nothing, and nor does pressing the list at an edge. "Wait" and "next" can't be changed, and nor can a
dance that's finished or being watched.

The chosen call takes that place, and the others keep theirs. The side is at once shown as those calls
leave it, danced afresh from the start. If they reach the closing formation, the dance ends on that
beat as any finish does, and later calls are dropped. Its result then has an Undo button. A draft
keeps all of its calls.

A change is one step for Undo and Redo, and clears what could be redone. A hint counts it as one, and
says to undo "steps" in place of "calls" if there's a change among them.

Escape, Tab, pressing elsewhere or choosing the call that's there closes the offer, and changes
nothing. While it's open, the keys for calls, previews, hints, undo, redo and starting again are off.

### Leaving and coming back

The browser keeps your best finish of each dance. A dance that's half called waits for you, changed
calls and all, even if you reload, watch a best or go to another dance. So does a draft.

A reload shows the dance or draft that this tab was showing, or Shepherd's Hey if that dance has been
removed. If you were watching a best or a friend's dance, it comes back to your own calls of that dance,
with your friend's to hand. A new tab opens at the dance that was chosen last in any tab.

After the browser's Back or Forward, every dance and the draft have the calls that you last left them
with in that tab. A dance that you've finished since that page starts afresh. If the browser hasn't
kept the page in its cache, it shows what a reload would.

Only the calls are saved. So after a reload, Undo takes them back one at a time. It can no longer undo
a change or starting again, and there's nothing to redo. If a change finished the dance, a reload
leaves no calls and nothing to undo, though the best is kept. A visit to another dance does the same to
a dance's Undo, and Back or Forward may do it to a dance's or a draft's.

### Sending a finish to a friend

"Copy link" gives a friend your dance to watch or to match, and earns them no rosette. Their tab keeps
the latest good link for each dance until it's closed. Its count and "Watch your friend's dance" show
while they call that dance and on their result, which says how the two compare. "Back to your dance"
returns to a half-called dance, with its undo and redo. Starting again from a best, or from a link by
"Try it yourself", clears your own calls without asking. Undo brings them back, within the limits above.

The link has a check, which is the number of its calls and their checksum. If one is lost, added or
changed, or the link is cut short among them, it's refused with a sentence and changes nothing. An
older link that has no check still opens, so a damaged one may open as a dance that nobody danced.

## Making your own dances

"Make a dance", under "Dances", begins a draft with the current dance's green and start.

1. Set out the green, by choosing a tool and pressing the picture. The green is 3 to 6 spots wide and 3
   to 5 deep, and has the first three to six dancers, with their usual lags. One who joins takes the
   first free spot. An edit that would put two things on a spot, or anything off the green, is refused
   with a reason.
2. Call one to nine steps, with no marks or hints. A tenth is refused, and so has no preview. Going
   back to change the green keeps the calls, and dances them afresh.
3. Give a title of 1 to 40 characters, after trimming. A letter with its accents, or an emoji, is one
   character. "Keep this dance" makes where everyone stands and faces the closing formation, unless
   that's the same as the start.

Turning, removing, picking a dancer and beginning a drag act on the dancer or obstacle that you see
there, even above the green's edge, and otherwise on the spot. A name tag or a bubble is part of its
dancer. Placing an obstacle or putting a dancer down goes by the spot. The mouse can drag a dancer, by
any path, to the spot where it lets go. Letting go off the green changes nothing, and a slip of five
pixels is still a click. The arrow keys go from spot to spot, and Enter or Space presses one.

If you go to another dance or follow a link, the draft waits under "Dances". Giving it up, or beginning
another in its place, asks first.

The page works out par. If that takes over a second it says so, and can be cancelled, which changes
nothing. A reload cancels it too, without saying so, and a link's dance then isn't added until you open
the link again.

Kept dances are under "Your dances", oldest first, and are played as the twelve are. Making one earns
no rosette, and "of 12" leaves them out. "Next dance" goes through them in order, and the twelfth
doesn't lead into them. Two dances are the same if their green, obstacles, start and formation agree,
and a sheep isn't the same as a barrel. Keeping or receiving one that's already there opens it, under
the title that it has, and says so. "Remove" asks first, and then forgets the dance, its best, its
half-called dance and its friend's dance, in every tab. Where it was open, Shepherd's Hey opens.

"Copy puzzle link" carries the dance and its title, and no answer. "Copy link" on its result carries
the finish too. Opening either adds the dance to "Your dances". A link that's damaged, breaks the
limits above or can't be finished in one to nine calls is refused with a sentence, and changes nothing.
A result link that has lost both its check and its calls opens as a puzzle link.

## What must hold

Whatever changes, these must hold:

1. A preview changes no call, undo step or save, and shows just what that call would then do.
2. Watching a friend's dance never costs you a call of your own, and never earns you a rosette.
3. You can always do what a hint tells you to.
4. Every dance that you make or are sent can be finished in its par, and in no fewer calls.
5. A link gives your friend exactly your dance. If it has a check, it gives them exactly the calls that
   you made, or none.
6. Making, receiving or removing a dance never changes another dance, or your calls or best in it.
7. After a change, everyone stands, faces and lags just as if you had made those calls from the start.
8. One Undo straight after a change gives back exactly the calls that you had.
9. Back, Forward and reloading never cost you a call of an unfinished dance or a draft.
10. In setting out a green, you turn, move or remove just the thing that you pressed.

## Other limits

- A half-called dance ends with its tab, and so does a draft, with its green and its calls.
- A browser has no lock on its storage, so two tabs that save in the same instant may lose a best, or
  a dance that's being added. If several puzzle links open at once, a tab whose dance is lost shows
  Shepherd's Hey and says nothing, and its link has to be opened again.
- Redo is only a key, so a phone has none.
- Setting out a green has no undo. Choosing fewer dancers forgets where the others stood, unasked.
- A title can be invisible, as a lone zero-width space is.
- If the page can't load its worker, as when it has gone offline, it works out par without one, and
  can't be cancelled meanwhile. The slowest puzzle that was tried took under half a second.

## What is proved

`stet prove` proves these for any side, green and calls. The claims are in site/src/rules, apart from
one in site/src/stage. They cover the rules alone. That the page hands them the right calls, shows their
answers and saves them is only tested.

A beat is proved in green.stet, calls.stet, bumps.stet and beat.stet.

- The call that a dancer performs is the one that their lag points to, however long that lag is.
- Unless it's a bump, a hop goes one spot forward or back, or stays put if that spot is off the green
  or has an obstacle. A turn is a quarter turn the way that was called.
- Dancers who aim for the same spot stay put. Nobody shares a spot, passes through another dancer,
  leaves the green or stands on an obstacle.
- A dancer only bumps if someone else aims for that spot, stays on it, or comes the other way. So
  dancers who follow one another in a file or a ring all move, if their way is clear.
- A lag changes only by a bump, which adds one, or by a clash, which makes it 0. Neighbours who end a
  beat face to face clash, and nobody else does.

A whole dance is proved in dance.stet and figure.stet.

- Every beat follows by those rules from the start and the calls up to then. The calls are all danced,
  in order, until the formation is reached. Going back to a beat gives the dance as it stood then.
- The next step that's given for a dancer is the one that they then perform. A call's preview is the
  beat that the call then brings.
- A dance is finished just when every dancer's spot and facing match their mark, and it then takes no
  more calls. The count of dancers in formation is right, and so is each one's trail.
- Nobody takes more than one hop or quarter turn on a beat.
- Changing a call puts the chosen one in that place, and alters, moves or adds no other. Later calls
  are only dropped if the dance is finished, so a draft keeps them all. Every spot, facing, lag, bump
  and clash is then just as if you had made those calls from the start.

Saves and links are proved in calls.stet, finishes.stet, progress.stet, attempts.stet, friends.stet and
link.stet.

- Calls are written as the letters H, B, L and R, and read back as the same calls. Text with any other
  character is refused.
- Any finish reads back beat for beat. A best or a friend's dance is only accepted if its calls finish
  that dance, and any calls after the finish are ignored.
- A result link's check no longer fits its calls if there are more or fewer of them, or if one is
  changed. That the page then refuses the link is only tested. Several changed calls are left to the
  checksum, which misses about one such slip in four billion.
- A new finish only replaces your best if it's shorter. So it never loses a best or makes one worse.
- A half-called dance reads back with the calls that were last saved, and a finished one starts afresh.
- A friend's dance that's saved takes the place of any earlier one for that dance.
- Saving or forgetting a best, a half-called dance or a friend's dance leaves other dances' alone.

Your own dances are proved in setup.stet, draft.stet, search.stet, puzzle.stet, repertoire.stet and
link.stet.

- A green is allowed just when its size and its number of dancers are within the limits, and everything
  is on a spot of its own. An edit either leaves such a green, or is refused and changes nothing.
- A draft dances every one of its calls.
- A dance is added with a par of 1 to 9. It can be finished in that many calls, and in no fewer. Par is
  always found if the start and the formation are allowed and differ, and nine calls are enough.
- Whatever was saved, a dance is only listed if it can be finished in its par. A save that's edited by
  hand could have a par that's too high.
- Adding a dance puts it last and leaves the others as they were. If it's found to be there already,
  nothing changes. Removing one leaves the others, in their order.
- A link's puzzle that arrives whole has your dance's title, green, start and formation. Putting it in
  an address and finding it there are only tested.

Previews, hints and pointing are proved in looks.stet, hint.stet and stage/layout.stet.

- The latest preview to begin is the one that's chosen. One that ends is gone, and the others keep
  their order.
- A hint never asks for more undos than there are. If it says to undo some calls, that many undos take
  back just those. Both rely on a list of what each undo would leave, and making that is only tested.
- A hint only says to start again if you have calls, and Undo couldn't take back every one. This is
  checked each time that it would say so.
- Every point of the green lies in a spot, which is the one whose middle is nearest. No point off the
  green does.

Dancing a list of calls, previewing a call and reading a finish from any text are proved to end without
a panic, unless memory runs out. The other proofs only say what's true if the code gets to its end.

The proofs rely on these checks too, which are made on every call, and panic if they fail:

- A best or a friend's dance that's being saved is a finish of that dance, and half-called calls are
  saved under their own dance.
- A beat that's gone back to, or a call that's being changed, is there.
- A new dance's id isn't in use.
- The dance that's being called, changed or undone has just the calls that Undo knows of.

## What is only tested

`stet test --scripts` runs the tests, some of them in Chromium. They read back the green, the name tags,
the bubbles, the ribbon, the roster, the preview, the performance and its score. These are compared
with answers worked by hand, and with a plain model of the rules in rules/model.tests. The longest lag
that's read back is 123. The commentary and the rosettes are compared only with answers worked by hand.
The tests also check these things, none of which is proved:

- The dances' drawings are read rightly, and each can be finished at par and in no fewer calls. For
  that, the model tries every shorter history.
- Hints lead to a finish, after changes too, and the undos that are left are listed rightly.
- The offer changes the call that was pressed, by mouse, finger and keyboard, and closing it changes
  nothing. One Undo gives back the calls from before a change, and Redo makes it again.
- The mouse, a finger and the keys begin and end a preview when they should, and doing so changes no
  call, undo step or save.
- A bad link replaces nothing, and watching a friend's dance costs no call and earns no rosette.
- A link is refused if its puzzle is cut short, or has a character lost or changed, and so is a result
  link with any one slip in its calls.
- A press acts on what's drawn under the mouse or a finger, and a drag ends where it's let go.
- Each edit to a green does what was asked, and the dancers get their usual lags. The right titles are
  allowed, and the right dances count as the same.
- Making, receiving and removing a dance on the page leave other dances' calls and bests alone, with
  several tabs too. A draft survives a reload, and a slow par can be cancelled.
- Marks have their tags, thumbnails have their obstacles, and the right dancers are listed at the
  ribbon's edges. The score follows the beat, in windows from 320 to 1,280 pixels wide.
- The page saves a half-called dance after every change, and brings it back after a reload or a visit
  to another dance. A reload shows this tab's dance or draft, whatever other tabs do.
- A page that Back or Forward brings out of the browser's cache has the latest calls, and undoes them.
  Stet's test tabs have no such cache, so test/back.py drives a Chromium that has.
- Undo, the keyboard, the browser's storage, and making and following a link all work, even when two
  tabs finish the same dance.

The animations were checked by eye. A test plays the sound without an error, but nobody has listened
to it. Touch has been tried in Chromium's emulation, and not on a phone. That a held finger opens no
menu and selects no text was checked there by hand.

## The code

`stet release` writes the site to site/dist. Its source is in site/src:

| Where | What it has |
|-|-|
| rules/ | The rules, the twelve dances, the search for hints and par, and the page's sentences, with no vars or views |
| rules/call_log.stet | Calls with their undo and redo, which the game and the draft each have |
| rules/link.stet | The form of a link, and the reasons for refusing one |
| game.stet, show.stet | The dance that's being called or watched, and the performance of a finished one |
| making.stet, adding.stet | The draft, and the adding of a dance from it or from a link |
| caller.stet | Whether the buttons and keys give their orders to the game or to the draft |
| changing.stet | The offer to change an earlier call, which panels/ribbon.stet opens |
| looking.stet | The previews that are under way, which keys.stet and panels/call_pad.stet begin and end |
| saved.stet, sharing.stet, keys.stet, sound.stet | Storage, the clipboard and the address, the keyboard, and Web Audio |
| app.stet, panels/ | The page, which shows panels/dancing.stet or panels/maker.stet, and their controls and dialogs |
| stage/ | The SVG picture, which site/motion.css animates. stage/spots.stet takes presses and drags on it |
| helpers/ | What the page's tests share, for acting on it, reading it and comparing it with the model |

The page's tests are in a file for each feature, such as undoing.tests, dragging.tests or
refused_links.tests. They count columns and rows from 1 as a player does, while the rules count from 0.

A player calls most of these five types a dance, but the code keeps them apart:

- A `Setup` is a green with where the side starts. It has no formation, and is what a draft edits.
- A `Puzzle` is a `Setup` with a title and a formation. It's what a link or a save carries, so it may
  break a limit or have no answer.
- A `Figure` is a green, a start with everyone's lags, and a formation. It's all that the rules need,
  and its start is known to be sound. A draft's has no formation yet.
- A `Piece` is a `Figure` with an id, a title and a par. It's what you choose under "Dances".
- A `Dance` is one go at a `Figure`. It has the calls so far, and every beat that they've brought.

To add a dance, draw it in rules/programme.stet, and put a shortest answer in rules/answers.tests.
To change a rule, change rules/model.tests too, but don't have it call the real rules. Kept
dances' pars would then have to be worked out again.

The page uses Stet's look, icons, dialog, menus, list_keys, toasts, shortcuts and extra/undo. It leaves
extra/data_table, since the score is a drawing and the roster a short list in a fixed order, with
nothing to sort or filter. It leaves tooltips too, since resting on a call already shows its preview.
The maker's two steps aren't tabs, whose arrow keys would fight with the calls'. Its green uses neither
extra/sortable nor list_keys, which are for lists in an order, and not for spots in rows and columns.
