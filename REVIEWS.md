# Reviews

## 2027-01-09, of 472bae3

One bug was found. All of this was done on the built page, in Chromium, with a mouse, keys and an emulated touch screen.

### What was tried

- 2,100 random plans, with and without choices, delays, joining and the switch. A separate model read each table, and agreed with every verdict, cycle time and robot program. Each chosen arm went first, and the clearance held at quarters of a tick. On 1,200 more, the verdicts agreed, and "Let either" and "Join the two zones" always did something.
- The largest plans, with 114 and 225 zones and 12 delays. An edit took about a second at most, and opening one with every zone chosen took under four. All 114 rows can be scrolled to, on a phone too.
- Files that are empty, cut short, begin with a byte order mark, or have repeated choices or huge numbers. Two tabs, a full browser store, and a saved plan that can't be read.
- A slider dragged past the 60 s limit, keys pressed in a dialog or a choice, and other edits made while a place is being typed.

### Bug: on a touch screen, reordering keyframes puts a typed place on the wrong weld, or loses it

**Input.** Open "Near miss" on a touch screen, at 390 by 844. Amber's keyframe 6 is a spot weld at (950, −800), and 7 is one at (1550, −700).

1. Tap keyframe 7, tap its x, and type 1200 in its place, without Enter.
2. With a finger, drag keyframe 6's handle in the list down below 7.
3. Tap the editor's heading.

**The right answer** is keyframe 6 at (1200, −700) and 7 at (950, −800), since 1200 was typed for the weld at (1550, −700). README.md says that an edit to a keyframe changes nothing else. The page does keep a typed place when the list is reordered with a mouse.

**What it did.** It saved keyframe 6 at (1550, −700) and 7 at (1200, −800). So a weld that she never edited moved by 250 mm, and the one that she edited stayed put, with no warning.

If step 1 is done on keyframe 6 or 3 instead, the 1200 is thrown away, again with no warning.

### Known gaps, for the owner to decide

README.md names each of these, so they aren't counted as bugs.

- **Turning the switch on can move a choice to another space, and the programs need it on.** Take Plan B from the ticket "Let her say who goes first in a zone", with the switch off and a delay of 2.0 s at Amber's start. Choose Amber for Z2, the space that Blue crosses on its way to keyframe 2. Turn the switch on. That space is now Z1, with Either, and Blue goes through it first. The choice is on the space that was Z1, and the page says "Safe for any delay" with no warning. A weld order that she fixed is lost just before she downloads the programs. Should the page warn when a choice changes space?
- **"Download it" erases a plan that can't be read, even if no file is saved.** With downloads blocked in the browser, one press left no file, no offer and no saved text. Should the offer stay until she discards it?
- **A quick move can get a safe plan rejected, and the page blames a home.** With Plan B's homes, elbows and clearance, Amber moves to (2000, −800) and then (−2000, −800), and Blue to (500, 1000). Every move takes 1.0 s. No two poses come within 296 mm, against a clearance of 100 mm. The page says "Move Blue's home out of Amber's way", and doesn't mention speed.
- **An arm can wait at home between two seams,** though SPEC.md says that a wait never interrupts a weld. With a seam out to (0, 0) and another back home, Amber waits 2.0 s at H if Blue moves to (0, 0) and goes first. The owner has already allowed this.

## 2027-01-09, of 9979a81

A second review of the same code, which looked where the first didn't. Four bugs were found, and the last two are small. The first review's bug wasn't tried again, and no commit has fixed it. All of this was done on the built page, in Chromium, with a mouse, keys and an emulated touch screen.

### What was tried

- Double-clicks and double-taps on buttons that go away when they're pressed, in dialogs, menus, the verdict, the editor and the offer.
- Getting a replaced plan back with two tabs open. A tab that's brought back by Back, or woken after being frozen, shows the other tab's latest plan, as it should.
- Reordering by keys, by dragging and by two clicks. Choosing who goes first by keys in a sorted table, which keeps the focus on its zone.
- Sliders under a scrolling finger, two fingers, a canceled touch, Escape and Delete. Odd text in x and y. Scrolling during a drag.
- 60 random plans, 21 of them rejected, in 11 windows from 667 by 375 to 2,560 by 1,300, short ones included. No cell or name was cut off or overprinted, no tag was under a control, and nothing scrolled sideways.
- Joining, playing and editing a delay with 153 to 225 zones. Nothing took much over a second and a half, though the busiest plans played at three quarters of their speed. Printing a table of 196 zones gives every row.

### Bug 1: double-clicking "Close", "Keep it" or "Replace it" adds a keyframe, and can redraw a seam

**Input.** Open "Near miss" at 1440 by 900, with a mouse.

1. Turn on "Stop only at keyframes", and pick Amber's keyframe 1 in the list.
2. Open "Robot programs", and double-click "Close".

**The right answer** is that the dialog closes and the plan is as it was. It takes 13.5 s, and Amber's first seam runs 560 mm, from (−1100, −560) to (−1100, 0). She didn't double-click the car, and reading the programs isn't an edit.

**What it did.** It gave Amber a new keyframe 2 at (2258, −1050), and saved it with no message. The seam now starts there, and runs 3.5 m across the car. The page says 15.8 s and "Safe for any delay". The next programs.txt has `MOVE 2 2258 -1050 2.2` before `SEAM 3 -1100 0 1.6`. The new keyframe is drawn, and can be undone until the page is reloaded.

Other buttons do it too:

- After step 1, choose "Crowded roof" from Examples, and double-click "Keep it". The plan that she asked to keep gains a keyframe at (491, 598), and takes 22.6 s. That happened with 60 to 450 ms between the clicks.
- Double-click "Replace it" instead. "Crowded roof" opens with an extra keyframe at (939, 454), and takes 19.6 s in place of 16.2 s.
- On a touch screen at 390 by 844, with one plan that can't be read, double-tap "Discard it". The open plan gains a keyframe at (−310, −1050).

### Bug 2: with two tabs, a replaced plan is lost, though the page said that Undo could bring it back

**Input.**

1. In "Near miss", set the x of Amber's keyframe 7 to 1234. Don't download the plan.
2. Open the page in a second tab, and choose "Crowded roof" from Examples. It says "Undo can bring it back, but not once this page has been closed or reloaded." Press "Replace it".
3. In the first tab, which now shows "Crowded roof" too, turn on "Stop only at keyframes".
4. Try to get the plan back with Undo, in either tab.

**The right answer** is that Undo brings back her plan, since neither tab was closed or reloaded. Or else the page tells her beforehand that an edit in another tab ends that too. README.md doesn't give this limit either.

**What it did.** Undo is disabled in the second tab, and in the first it only turns the switch off. Her plan is in neither tab nor in the browser's storage, and nothing warned her.

### Bug 3: after a canceled touch on a slider, the page shows a value that isn't saved

**Input.** Open "Near miss" on a touch screen, at 390 by 844. Slide "Clearance" to 180 mm, and have the touch canceled before the finger lifts, as a phone can do for a call or a system gesture. Then turn on "Stop only at keyframes".

**The right answer** is that the slider goes back to 100 mm when the touch is canceled, or else that 180 mm is kept. README.md says that the plan is kept in the browser.

**What it did.** The page went on showing 180 mm, but hadn't saved it. Turning on the switch put the clearance back to 100 mm, with no warning, so the programs keep less room than she set. The cancel was emulated, and wasn't seen on a real phone.

### Bug 4: after a keyframe is moved by keys, the focus is on a different keyframe

**Input.** In "Near miss", put the focus on the handle of Amber's keyframe 6, the spot weld at (950, −800). Press Space, Up and Space to move it up one place. Press the same three keys again.

**The right answer** is that the weld is now keyframe 4, since the focus should stay with the row that she moved.

**What it did.** After the first move the editor showed the weld, as keyframe 5, but the focus was on the handle of the seam that had become 6. So the second move took the seam, and put the list back as it began.

### For the owner to decide

- **A place with a decimal point is dropped without a word.** In "Near miss", type 1200.0 for the x of Amber's keyframe 7, then Tab, −650 and Enter. The weld ends up at (1550, −650), and x goes back to 1550. With 1200.5 and Enter, the field goes on showing 1200.5 while the plan has 1550. Places are whole millimeters, but one that's copied from a drawing often has decimals. Should the page round it, or say why it's refused?
