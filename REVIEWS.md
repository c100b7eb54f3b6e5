# Reviews

## 2027-01-09, of 47df016

H is Hop, B is Hop back, L is Turn left and R is Turn right. Each case begins in a fresh browser.

### What was tried

The site from `stet build`, in Chromium, by mouse, keyboard and emulated touch, 320 to 1,280 pixels
wide. About 1,300 random steps in dances and drafts (calls, 284 changes, undo, redo, reloads and 30
hints followed to the finish) were compared with a model written for this review. By hand: most of the
ticket's cases, double presses, held keys, keys under dialogs, swiping the ribbon, a change among 1,200
calls, odd titles sent by link, full and blocked storage, par while offline, removing a dance from
another tab, damaged links, and the browser's Back and Forward.

No fault was found in the rules of the dance, or in changing a call. There are two bugs elsewhere.

### Bug 1: the browser's Back button loses calls

Input, all in one tab:

1. In Shepherd's Hey, call HL.
2. Open a friend's link, `?dance=shepherds-hey&calls=HHHR`, from the address bar.
3. Press "Back to your dance", and call RBLLH. The ribbon reads HLRBLLH.
4. Press the browser's Back button.
5. Call B, and reload.

Right answer: the ribbon still reads HLRBLLH after step 4, and HLRBLLHB after step 5. README.md says
that a half-called dance waits for you, and only ends with its tab.

What it did: after step 4 the ribbon reads HL, with no warning, and choosing the dance under "Dances"
still gives HL. After step 5 it reads HLB. Five calls are lost, and Undo and Redo don't reach them.

A draft goes wrong too. Make a dance, call HL, open the same link, choose "Back to your draft", call
RBLLH and press the browser's Back. The ribbon rightly reads HLRBLLH, but one Undo then gives H, where
it should give HLRBLL.

This needs Chromium's back/forward cache, which is on by default.

### Bug 2: a result link with damaged calls can open as a dance that nobody danced

Input: make a dance from the start of Shepherd's Hey by calling HBHHHRL, and keep it. Finish it with
the same seven calls, and press "Copy link". Drop one letter, so that the link ends `&calls=BHHHRL`,
and open it in another browser.

Right answer: it's refused with a sentence, and changes nothing. README.md says so of a damaged link,
and that "A link gives your friend exactly your dance."

What it did: it adds the dance, and says "A friend danced this in 6 calls". The friend took 7.

The twelve do the same. Finish Country Gardens with BHLHL, in 5 calls, and drop the B from its link.
It says "A friend danced this in 4 calls", which is par. This is a small bug, since most slips leave
calls that don't finish, and those are refused.

### For the owner to decide

These look deliberate, or README.md names them. Each was seen, and could hurt a player.

- **Links that open together can lose dances.** Three puzzle links were opened at the same instant, in
  three tabs. In 10 of 20 tries, a dance or two never reached "Your dances". Its tab showed Shepherd's
  Hey and said nothing, and the address no longer had the link.
- **A reload takes away the Undo of a change.** Call HRBLL, change call 2 to Hop, reload and undo: it
  gives HHBL, and not HRBLL. If the change finished the dance, as it does for HLHRLL, a reload leaves
  no calls and nothing to undo, though the best is kept.
- **A phone has no Redo,** since that's only a key. A change that's undone has to be made again by hand.
- **Closing the tab loses a draft,** with its green and its calls.
- **A reload can show another tab's dance.** Call in Shepherd's Hey, open Trunkles in a second tab, and
  reload the first. It shows Trunkles with no calls. The calls are still there, under "Dances".
- **A title can be invisible.** A lone zero-width space (U+200B) is accepted, and a link carries it.

## 2027-01-09, a second review, of 7ec52ef

The code is the same as above, so bugs 1 and 2 are still open. The letters are the same too, and a
spot is its column and row, from 1,1 at the top left.

### What was tried

The site from `stet build`, in Chromium, where the first review hadn't looked:

- Par and links for 60 random drafts, on greens with obstacles and three to six dancers. Each par was
  compared with a separate search, and each link was opened in a fresh browser and finished at par.
- About 1,800 random steps from dance to dance, compared with a model: bests, friends' links, reloads,
  undo and redo, and making, keeping and removing dances.
- Setting out a green, the score's slider and the ribbon's scroll bar, with a mouse that passes over
  the pixels on its way, as a hand's does.
- About 220 altered puzzle links with good checksums, links with extra or malformed parts, more odd
  titles, typing by an input method, a slow par that's cancelled or interrupted, and 300 kept dances.
- The site in a subfolder and over plain HTTP, dark mode, forced colors, and short windows.

No fault was found in the rules, par or what a link carries. There's one new bug.

### Bug 3: dragging a dancer with the mouse usually does nothing

Input, in a window of 1,280 by 800:

1. In Shepherd's Hey, press "Dances" and then "Make a dance".
2. Press the mouse on Ada, at 1,4. Move it steadily to the empty spot at 2,4, by 5 pixels or fewer at
   a time, and let go.

Right answer: Ada stands at 2,4. README.md says "The mouse can also drag a dancer", and the page's own
tip says "You can drag a dancer with the mouse."

What it did: Ada stays at 1,4, and no reason is given. The same happened with steps of 1, 3 and 5
pixels. She does move if the pointer jumps there in one step, as it does in the test of dragging, or
if the two spots are clicked in turn.

Drags like a hand's, which speed up and slow down with 60 moves a second, mostly fail too. Out of 20
tries each, these moved her:

| From 1,4 to | In 0.4 seconds | In 0.8 seconds |
|-|-|-|
| 2,4 | 7 | 0 |
| 4,4 | 4 | 2 |
| 5,1 | 2 | 1 |

### More of bug 1

After the browser's Back, a draft can have no undo at all. Open the page, and then a friend's link in
the same tab. Make a dance, call HLH, and press Back. The ribbon reads HLH, but Z does nothing, where
it should give HL.

### For the owner to decide

These look deliberate. Each was seen, and could hurt a player.

- **Pressing a dancer's hat acts on the spot behind them.** The page says "Press a dancer", and
  README.md "press a spot". In a draft from Bonny Green Garters, choose Turn and press Ben's hat: Eli
  turns, by mouse or finger. With a sheep at 4,2 and a maypole at 4,3, choose Remove and press the
  maypole's crown: the sheep goes.
- **Setting out has no undo.** Place six dancers, press 3 and then 6. Dot, Eli and Fay are back on the
  first free spots, facing south, and nothing asked first.
- **Looking at another dance takes away Undo's way back,** as a reload does. Call HLRBL, open a
  friend's link for that dance and press "Try it yourself", which clears your calls without asking.
  Undo would bring them back, but not after a visit to Trunkles. Likewise, change call 2 of HRBLL to
  Hop, visit Trunkles, come back and undo: it gives HHBL, and not HRBLL.
- **A link doesn't survive a reload,** since it leaves the address at once. Open
  `?dance=trunkles&calls=HHLHHL` and reload: it shows Shepherd's Hey, and the friend's dance has to be
  looked for under "Dances". Reload while a puzzle link says "Working out par…", and that dance is
  never added, with no word of it.
