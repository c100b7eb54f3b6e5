# Reviews

## 2027-01-09, of 47df016

H is Hop, B is Hop back, L is Turn left and R is Turn right. Each case begins in a fresh browser.

### What was tried

The site from `stet build`, in Chromium, by mouse, keyboard and emulated touch, 320 to 1,280 pixels
wide. About 1,300 random steps in dances and drafts (calls, 284 changes, undo, redo, reloads and 30
hints followed to the finish) were compared with a model written for this review. By hand: most of the
ticket's cases, double presses, held keys, keys under dialogs, swiping the ribbon, a change among 1,200
calls, odd titles sent by link, full and blocked storage, par while offline, removing a dance from
another tab, damaged links, and the browser's Back and Forward.

No fault was found in the rules of the dance, or in changing a call. There are two bugs elsewhere.

### Bug 1: the browser's Back button loses calls

Input, all in one tab:

1. In Shepherd's Hey, call HL.
2. Open a friend's link, `?dance=shepherds-hey&calls=HHHR`, from the address bar.
3. Press "Back to your dance", and call RBLLH. The ribbon reads HLRBLLH.
4. Press the browser's Back button.
5. Call B, and reload.

Right answer: the ribbon still reads HLRBLLH after step 4, and HLRBLLHB after step 5. README.md says
that a half-called dance waits for you, and only ends with its tab.

What it did: after step 4 the ribbon reads HL, with no warning, and choosing the dance under "Dances"
still gives HL. After step 5 it reads HLB. Five calls are lost, and Undo and Redo don't reach them.

A draft goes wrong too. Make a dance, call HL, open the same link, choose "Back to your draft", call
RBLLH and press the browser's Back. The ribbon rightly reads HLRBLLH, but one Undo then gives H, where
it should give HLRBLL.

This needs Chromium's back/forward cache, which is on by default.

### Bug 2: a result link with damaged calls can open as a dance that nobody danced

Input: make a dance from the start of Shepherd's Hey by calling HBHHHRL, and keep it. Finish it with
the same seven calls, and press "Copy link". Drop one letter, so that the link ends `&calls=BHHHRL`,
and open it in another browser.

Right answer: it's refused with a sentence, and changes nothing. README.md says so of a damaged link,
and that "A link gives your friend exactly your dance."

What it did: it adds the dance, and says "A friend danced this in 6 calls". The friend took 7.

The twelve do the same. Finish Country Gardens with BHLHL, in 5 calls, and drop the B from its link.
It says "A friend danced this in 4 calls", which is par. This is a small bug, since most slips leave
calls that don't finish, and those are refused.

### For the owner to decide

These look deliberate, or README.md names them. Each was seen, and could hurt a player.

- **Links that open together can lose dances.** Three puzzle links were opened at the same instant, in
  three tabs. In 10 of 20 tries, a dance or two never reached "Your dances". Its tab showed Shepherd's
  Hey and said nothing, and the address no longer had the link.
- **A reload takes away the Undo of a change.** Call HRBLL, change call 2 to Hop, reload and undo: it
  gives HHBL, and not HRBLL. If the change finished the dance, as it does for HLHRLL, a reload leaves
  no calls and nothing to undo, though the best is kept.
- **A phone has no Redo,** since that's only a key. A change that's undone has to be made again by hand.
- **Closing the tab loses a draft,** with its green and its calls.
- **A reload can show another tab's dance.** Call in Shepherd's Hey, open Trunkles in a second tab, and
  reload the first. It shows Trunkles with no calls. The calls are still there, under "Dances".
- **A title can be invisible.** A lone zero-width space (U+200B) is accepted, and a link carries it.
