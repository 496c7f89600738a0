# Reviews

## 2027-01-09, of 472bae3

One bug was found. All of this was done on the built page, in Chromium, with a mouse, keys and an emulated touch screen.

### What was tried

- 2,100 random plans, with and without choices, delays, joining and the switch. A separate model read each table, and agreed with every verdict, cycle time and robot program. Each chosen arm went first, and the clearance held at quarters of a tick. On 1,200 more, the verdicts agreed, and "Let either" and "Join the two zones" always did something.
- The largest plans, with 114 and 225 zones and 12 delays. An edit took about a second at most, and opening one with every zone chosen took under four. All 114 rows can be scrolled to, on a phone too.
- Files that are empty, cut short, begin with a byte order mark, or have repeated choices or huge numbers. Two tabs, a full browser store, and a saved plan that can't be read.
- A slider dragged past the 60 s limit, keys pressed in a dialog or a choice, and other edits made while a place is being typed.

### Bug: on a touch screen, reordering keyframes puts a typed place on the wrong weld, or loses it

**Input.** Open "Near miss" on a touch screen, at 390 by 844. Amber's keyframe 6 is a spot weld at (950, −800), and 7 is one at (1550, −700).

1. Tap keyframe 7, tap its x, and type 1200 in its place, without Enter.
2. With a finger, drag keyframe 6's handle in the list down below 7.
3. Tap the editor's heading.

**The right answer** is keyframe 6 at (1200, −700) and 7 at (950, −800), since 1200 was typed for the weld at (1550, −700). README.md says that an edit to a keyframe changes nothing else. The page does keep a typed place when the list is reordered with a mouse.

**What it did.** It saved keyframe 6 at (1550, −700) and 7 at (1200, −800). So a weld that she never edited moved by 250 mm, and the one that she edited stayed put, with no warning.

If step 1 is done on keyframe 6 or 3 instead, the 1200 is thrown away, again with no warning.

### Known gaps, for the owner to decide

README.md names each of these, so they aren't counted as bugs.

- **Turning the switch on can move a choice to another space, and the programs need it on.** Take Plan B from the ticket "Let her say who goes first in a zone", with the switch off and a delay of 2.0 s at Amber's start. Choose Amber for Z2, the space that Blue crosses on its way to keyframe 2. Turn the switch on. That space is now Z1, with Either, and Blue goes through it first. The choice is on the space that was Z1, and the page says "Safe for any delay" with no warning. A weld order that she fixed is lost just before she downloads the programs. Should the page warn when a choice changes space?
- **"Download it" erases a plan that can't be read, even if no file is saved.** With downloads blocked in the browser, one press left no file, no offer and no saved text. Should the offer stay until she discards it?
- **A quick move can get a safe plan rejected, and the page blames a home.** With Plan B's homes, elbows and clearance, Amber moves to (2000, −800) and then (−2000, −800), and Blue to (500, 1000). Every move takes 1.0 s. No two poses come within 296 mm, against a clearance of 100 mm. The page says "Move Blue's home out of Amber's way", and doesn't mention speed.
- **An arm can wait at home between two seams,** though SPEC.md says that a wait never interrupts a weld. With a seam out to (0, 0) and another back home, Amber waits 2.0 s at H if Blue moves to (0, 0) and goes first. The owner has already allowed this.
