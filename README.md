# Dancers a Beat Behind

A puzzle in a web page. You call hops and turns to a morris side, but Ada obeys the latest call, Ben
the one before, and Old Col is three calls behind. Get everyone into the closing formation in as few
calls as you can, and then watch the whole dance to a jig.

It's written in Stet, whose pages are experimental. It has only been tried in Chromium.

    stet run --watch    # serves it at http://127.0.0.1:8080, and needs Node 22.15 or later
    stet prove          # proves the rules
    stet test           # runs the tests, some of them in Chromium. --scripts adds test/back.py
    stet release        # writes the site to site/dist

## Playing

Call with the four buttons or the arrow keys. The ribbon under the green has the calls so far, with
each dancer under the one that they'll do next. If you Tab to it, the left and right arrows scroll
it. A dancer whose place is scrolled out of view has their initial and lag at that edge. Z undoes, as
far as 1,000 steps, Y redoes, R starts again and H gives a hint. A hint that would need more undos
than are left says to start again. A mark that anyone stands on shows its initial and facing on a tag
at their feet.

There are four ways to preview a call. If several are in use, the latest to begin shows, and when it
ends the one before it comes back.

- Rest the mouse on its button. A click calls, however slow it is.
- Hold a finger on its button. The preview begins after half a second, and lifting the finger then
  makes no call. A shorter tap calls.
- Hold Shift with its arrow key, until either is let go or the window loses the focus.
- Tab to its button. The focus from a click or a tap gives no preview.

There are twelve dances, for three to six dancers. Par is the fewest calls possible, and earns a gold
rosette. Up to three more earns silver, and any other finish bronze. The browser keeps your best
finish of each dance. One that's half called waits for you, even if you reload, watch a best or go to
another dance. While a finished dance is performed, its score scrolls to each beat as it comes.

A reload shows the dance or draft that this tab was showing, or Shepherd's Hey if that dance has been
removed. If you were watching a best or a friend's dance, it comes back to your own calls of that dance,
with your friend's to hand. A new tab opens at the dance that was chosen last in any tab.

After the browser's Back or Forward, every dance and the draft have the calls that you last left them
with in that tab. Undo may then take them back one at a time, as it does after a reload. A dance that
you've finished since that page starts afresh. If the browser hasn't kept the page in its cache, it
shows what a reload would.

"Copy link" gives a friend your dance to watch or to match, and earns them no rosette. Their tab keeps
the latest good link for each dance until it's closed. Its count and "Watch your friend's dance" show
while they call that dance and on their result, which says how the two compare. "Back to your dance"
returns to a half-called dance, with its undo and redo. Starting again from a best or a link can be
undone, back to your own calls.

The link says how many calls it has, and has their checksum. If one is lost, added or changed, or the
link is cut short among them, it's refused with a sentence and changes nothing. Links that were copied
before they had this check still open, but their calls can't be checked.

## Changing an earlier call

While you call a dance or a draft, press a numbered call on the ribbon. An offer of the four calls
says which number you're changing, and marks the one that's there now. By keyboard, Tab goes from the
ribbon to its latest call, the left and right arrows go from call to call, and Enter or Space presses
one. In the offer, up and down choose. Once a call is changed, the arrows call again. Scrolling opens
nothing, and nor does pressing the list at an edge. "Wait" and "next" can't be changed, and nor can a
dance that's finished or being watched.

The chosen call takes that place, and the others keep theirs. The side is at once shown as those calls
leave it, danced afresh from the start. If they reach the closing formation, the dance ends on that
beat as any finish does, and later calls are dropped. Its result then has an Undo button. A draft
keeps all of its calls.

A change is one step for Undo and Redo, and clears what could be redone. A hint counts it as one, and
says to undo "steps" in place of "calls" if there's a change among them. The changed calls survive a
reload, and Undo then takes them back one at a time, as it does any.

Escape, Tab, pressing elsewhere or choosing the call that's there closes the offer, and changes
nothing. While it's open, the keys for calls, previews, hints, undo, redo and starting again are off.

## Your own dances

"Make a dance", under "Dances", begins a draft with the current dance's green and start.

1. Set out the green: choose a tool, and press the picture. Turning, removing, picking a dancer and
   beginning a drag act on the dancer or obstacle that you see there, even above the green's edge, and
   otherwise on the spot. A name tag or a bubble is part of its dancer. Placing an obstacle or putting
   a dancer down goes by the spot. The mouse can drag a dancer, by any path, to the spot where it lets
   go. Letting go off the green changes nothing, and a slip of five pixels is still a click. The arrow
   keys go from spot to spot, and Enter or Space presses one. The green is 3 to 6 spots wide and 3 to 5
   deep, and has the first three to six dancers, with their usual lags. One who joins takes the first
   free spot. A change that would put two things on a spot, or anything off the green, is refused with
   a reason.
2. Call one to nine steps, with no marks or hints. A tenth is refused, and so has no preview. Going
   back to change the green keeps the calls, and dances them afresh.
3. Give a title of 1 to 40 characters, after trimming. A letter with its accents, or an emoji, is one
   character. "Keep this dance" makes where everyone stands and faces the closing formation, unless
   that's the same as the start.

The page works out par. If that takes over a second it says so, and can be cancelled, which changes
nothing. A reload cancels it too, and a link's dance then isn't added until you open the link again.
A draft survives a reload. If you go to another dance or follow a link, it waits under "Dances".
Giving it up, or beginning another in its place, asks first.

Kept dances are under "Your dances", oldest first, and are played as the twelve are. Making one earns
no rosette, and "of 12" leaves them out. "Next dance" goes through them in order, and the twelfth
doesn't lead into them. Two dances are the same if their green, obstacles, start and formation agree,
and a sheep isn't the same as a barrel. Keeping or receiving one that's already there opens it, under
the title that it has, and says so. "Remove" asks first, and then forgets the dance, its best, its
half-called dance and its friend's dance, in every tab. Where it was open, Shepherd's Hey opens.

"Copy puzzle link" carries the dance and its title, and no answer. "Copy link" on its result carries
the finish too. Opening either adds the dance to "Your dances". A link that's damaged, breaks the
limits above or can't be finished in one to nine calls is refused with a sentence, and changes nothing.

## What must hold

Whatever changes, these must hold:

1. A preview changes no call, undo step or save, and shows just what that call would then do.
2. Watching a friend's dance never costs you a call of your own, and never earns you a rosette.
3. You can always do what a hint tells you to.
4. Every dance that you make or are sent can be finished in its par, and in no fewer calls.
5. A link gives your friend exactly your dance.
6. Making, receiving or removing a dance never changes another dance, or your calls or best in it.
7. After a change, everyone stands, faces and lags just as if you had made those calls from the start.
8. One Undo straight after a change gives back exactly the calls that you had.
9. Back, Forward and reloading never cost you a call of an unfinished dance or a draft.
10. In setting out a green, you turn, move or remove just the thing that you pressed.
11. A result link that has a check gives your friend exactly the calls that you made, or none.

## Limits

- A half-called dance ends with its tab, and so does a draft, with its green and its calls.
- A browser has no lock on its storage, so two tabs that save in the same instant may lose a best, or
  a dance that's being added. If several puzzle links open at once, a tab whose dance is lost shows
  Shepherd's Hey and says nothing, and its link has to be opened again.
- A reload keeps your calls, but not the Undo of a change or of starting again, nor any Redo. If a
  change finished the dance, a reload leaves no calls and nothing to undo, though the best is kept.
- A visit to another dance takes those away too, and so may Back or Forward. "Try it yourself" clears
  your calls without asking, and Undo only brings them back until then.
- Redo is only a key, so a phone has none.
- Setting out a green has no undo. Choosing fewer dancers forgets where the others stood, unasked.
- A title can be invisible, as a lone zero-width space is.
- A reload while par is being worked out cancels it, and says nothing.
- An older result link has no check, so one that's damaged may open as a dance that nobody danced.
- If the page can't load its worker, as when it has gone offline, it works out par without one, and
  can't be cancelled meanwhile. The slowest puzzle that was tried took under half a second.

## The rules

From the brief:

1. Each dancer performs exactly the call that their displayed lag points to in the history.
2. Dancers who aim for the same spot both stay put.
3. Dancers who bump lose a count, and a clash of sticks brings a pair back into time.
4. The formation counts only when every position and facing matches on the same beat.

Decided here, where the brief is silent:

- The calls are hop, hop back, turn left and turn right, each by the dancer's own facing. A dancer
  whose lag points before the first call waits.
- A hop is a bump if someone else aims for that spot, stays on it, or comes the other way. Only those
  who were hopping lose a count. A hop at the edge or an obstacle stays put, and costs nothing.
- The lost count points a dancer at the same hop again, and lag has no limit. So two who hop for the
  same spot go on bumping until a clash frees one of them. The page says so when it happens, and the
  dance Trunkles makes use of it.
- Neighbours who end a beat face to face clash. Both lags become 0, even if they bumped on that beat.
- Each dancer has a mark of their own. The dance ends as soon as all are on theirs, even if some have
  calls still to catch up on.

## What's proved, and what's tested

These are proved for any side, green and calls, by the claims in site/src/rules. The proofs cover the
rules alone. That the page hands them the right calls, shows their answers and saves them is only
tested.

A beat (green.stet, calls.stet, bumps.stet and beat.stet):

- The call that a dancer performs is the one that their lag points to, however long that lag is.
- Unless it's a bump, a hop goes one spot forward or back, or stays put if that spot is off the green
  or has an obstacle. A turn is a quarter turn the way that was called.
- Dancers who aim for the same spot stay put. Nobody shares a spot, passes through another dancer,
  leaves the green or stands on an obstacle.
- A dancer only bumps if someone else aims for that spot, stays on it, or comes the other way. So
  dancers who follow one another in a file or a ring all move, if their way is clear.
- A lag changes only by a bump, which adds one, or by a clash, which makes it 0. Neighbours who end a
  beat face to face clash, and nobody else does.

A dance (dance.stet and figure.stet):

- Every beat follows by those rules from the start and the calls up to then. The calls are all danced,
  in order, until the formation is reached. Going back to a beat gives the dance as it stood then.
- The next step that's given for a dancer is the one that they then perform. A call's preview is the
  beat that the call then brings.
- A dance is finished just when every dancer's spot and facing match their mark, and it then takes no
  more calls. The count of dancers in formation is right, and so is each one's trail.
- Nobody takes more than one hop or quarter turn on a beat.
- Changing a call puts the chosen one in that place, and alters, moves or adds no other. Later calls
  are only dropped if the dance is finished, so a draft keeps them all. Every spot, facing, lag, bump
  and clash is then just as if you had made those calls from the start.

Saves and links (calls.stet, progress.stet, attempts.stet, friends.stet and link.stet):

- Calls are written as the letters H, B, L and R, and read back as the same calls. Text with any other
  character is refused.
- Any finish reads back beat for beat. A best or a friend's dance is only accepted if its calls finish
  that dance, and any calls after the finish are ignored.
- A result link's check no longer fits its calls if there are more or fewer of them, or if one is
  changed. That the page then refuses the link is only tested. Several changed calls are left to the
  checksum, which misses about one such slip in four billion.
- A new finish only replaces your best if it's shorter. So it never loses a best or makes one worse.
- A half-called dance reads back with the calls that were last saved, and a finished one starts afresh.
- A friend's dance that's saved takes the place of any earlier one for that dance.
- Saving or forgetting a best, a half-called dance or a friend's dance leaves other dances' alone.

Your own dances (setup.stet, draft.stet, search.stet, puzzle.stet, repertoire.stet and link.stet):

- A green is allowed just when its size and its number of dancers are within the limits, and everything
  is on a spot of its own. An edit either leaves such a green, or is refused and changes nothing.
- A draft dances every one of its calls.
- A dance is added with a par of 1 to 9. It can be finished in that many calls, and in no fewer. Par is
  always found if the start and the formation are allowed and differ, and nine calls are enough.
- Whatever was saved, a dance is only listed if it can be finished in its par. A save that's edited by
  hand could have a par that's too high.
- Adding a dance puts it last and leaves the others as they were. If it's found to be there already,
  nothing changes. Removing one leaves the others, in their order.
- A link that arrives whole has your dance's title, green, start and formation.

Previews (looks.stet):

- The latest preview to begin is the one that's chosen. One that ends is gone, and the others keep
  their order.

Hints (hint.stet):

- A hint never asks for more undos than there are. If it says to undo some calls, that many undos take
  back just those. Both rely on a list of what each undo would leave, and making that is only tested.
- A hint only says to start again if you have calls, and Undo couldn't take back every one. This is
  checked each time that it would say so.

Dancing a list of calls, previewing a call and reading a finish from any text are proved to end without
a panic, unless memory runs out. The other proofs only say what's true if the code gets to its end.

The proofs rely on these checks too, which are made on every call, and panic if they fail:

- A best or a friend's dance that's being saved is a finish of that dance, and half-called calls are
  saved under their own dance.
- A beat that's gone back to, or a call that's being changed, is there.
- A new dance's id isn't in use.

These are only tested:

- All that the page shows. The green, the name tags, the bubbles, the ribbon, the roster, the preview,
  the performance and its score are read back, and compared with answers worked by hand and with a
  plain model of the rules, in rules/model.tests. The longest lag that's read back is 123. The
  commentary and the rosettes are compared only with answers worked by hand.
- That the dances' drawings are read rightly, and that each can be finished at par and in no fewer
  calls. For that, the model tries every shorter history.
- That hints lead to a finish, after changes too, and that the undos which are left are listed rightly.
- That the offer changes the call that was pressed, by mouse, finger and keyboard, and that closing it
  changes nothing. That one Undo gives back the calls from before a change, and Redo makes it again.
- When the mouse, a finger or a key begins and ends a preview, and that doing so changes no call, undo
  step or save.
- That a bad link replaces nothing, and that watching a friend's dance costs no call and earns no
  rosette.
- That a press acts on what's drawn under the mouse or a finger, and that a drag ends where it's let
  go. Only that every point of the green lies in a spot is proved, in stage/layout.stet.
- That each edit to a green does what was asked, that the dancers get their usual lags, which titles
  are allowed, and which dances count as the same.
- That a link is refused if its puzzle is cut short, or has a character lost or changed, and so is a
  result link with any one slip in its calls. An own dance's result link that has lost both its check
  and its calls opens as a puzzle link.
- That making, receiving and removing a dance on the page leave other dances' calls and bests alone,
  with several tabs too. That a draft survives a reload, and that a slow par can be cancelled.
- The tags on marks, the thumbnails' obstacles, and who is listed at the ribbon's edges.
- That the score follows the beat, in windows from 320 to 1,280 pixels wide.
- That the page saves a half-called dance after every change, and brings it back after a reload or a
  visit to another dance. That a reload shows this tab's dance or draft, whatever other tabs do.
- That a page which Back or Forward brings out of the browser's cache has the latest calls, and undoes
  them. Stet's test tabs have no such cache, so test/back.py drives a Chromium that has.
- Undo, the keyboard, the browser's storage, and making and following a link. That includes two tabs
  that finish the same dance.

The animations were checked by eye. A test plays the sound without an error, but nobody has listened
to it. Touch has been tried in Chromium's emulation, and not on a phone. That a held finger opens no
menu and selects no text was checked there by hand.

## The code

| In site/src | What it has |
|-|-|
| rules/ | The rules, the dances, the search for hints and par, and the page's sentences, with no vars or views |
| game.stet, show.stet | The dance that's being called, and the performance of a finished one |
| making.stet, adding.stet | The draft, and the adding of a dance from it or from a link |
| caller.stet | Whether the buttons and keys call for the game or for the draft |
| changing.stet | The offer to change an earlier call, which panels/ribbon.stet opens |
| looking.stet | The previews that are under way, which keys.stet and panels/call_pad.stet begin and end |
| saved.stet, sharing.stet, keys.stet, sound.stet | Storage, links, the keyboard and Web Audio |
| stage/ | The SVG picture. site/motion.css animates it |
| panels/ | The controls and dialogs round it |

To add a dance, draw it in rules/programme.stet, and put a shortest answer in rules/answers.tests.
To change a rule, change rules/model.tests too, but don't have it call the real rules. Kept
dances' pars would then have to be worked out again.

The page uses Stet's look, icons, dialog, menus, list_keys, toasts, shortcuts and extra/undo. It leaves
extra/data_table, since the score is a drawing and the roster a short list in a fixed order, with
nothing to sort or filter. It leaves tooltips too, since resting on a call already shows its preview.
The maker's two steps aren't tabs, whose arrow keys would fight with the calls'. Its green uses neither
extra/sortable nor list_keys, which are for lists in an order, and not for spots in rows and columns.
