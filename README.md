# Robots Sharing One Car

Two welding arms can miss each other in rehearsal, and collide the first time that one hesitates. This page helps an engineer plan two such arms, Amber and Blue, and adds waits that still work when either runs late. It runs in the browser, with no server.

You give each arm *keyframes*, which are the positions that its gun goes through, and mark its welds. Its last keyframe is its *home*, H. In one *cycle*, both arms go from home through their keyframes and back.

The page compares every pose of one arm with every pose of the other. Wherever they could come within the *clearance* that you set, it makes a *zone*: a stretch of Amber's program and a stretch of Blue's that must never run at the same time. An arm asks for a zone before it enters, waits if the other has it, and gives it back on leaving.

**This is no safety system for real robots.** Its model is flat, and an arm stops and starts at once. It knows nothing of heights, cables, braking or the car's own shape.

## From a plan to the robots' programs

1. **Start the page.** Run `stet run --watch`, which needs Node 22.15 or later, and open http://127.0.0.1:8080. A first visit opens "Near miss", which is also under "Examples". It has two zones, Z1 and Z2.

2. **Read what the delay costs.** A *delay* is a hesitation that you try out, and this plan has one of 2.5 s on Amber's track. The panel at the top right says:

       Cycle time        13.5 s
       Programs          11.0 s
       Rehearsal waits   +0.0 s
       Delays            +2.5 s
       With no waits, they'd collide at 4.8 s.

   Blue's track shows the wait that prevents that, "Wait 1.1 s". Click the delay, and its editor says "It changes the cycle by +2.5 s."

3. **Turn on "Stop only at keyframes",** which is called *the switch* below. A real robot stops only at a taught point, so each arm may now stand only at a *place*. It's "at 2" on arriving at keyframe 2, and "after 2" when that keyframe's spot weld ends. Blue now waits after 3, for 1.9 s, and the cycle still takes 13.5 s.

4. **Download the programs.** Press "Robot programs", and then "Download programs.txt". The file begins:

       ARM Amber right 0 -1050
       START
       MOVE 1 -1100 -560 0.9
       TAKE Z1
       SEAM 2 -1100 0 1.6
       MOVE 3 -350 -800 1.0
       GIVE Z1

   So Amber takes Z1 before its first seam, and gives it back at keyframe 3.

Next, try making a *choice* of which arm goes first in a zone, in the table "Zones and waits". Or open "Sunroof standoff" to see a plan rejected, and *join* its two zones into one to get it accepted. Press `?` for the keys.

## What is proved

The three rules of SPEC.md are proved for every plan and any delays, on poses that are sampled every 0.1 s. The files that are named here are in site/src/rules.

1. **Both arms are never inside the same zone at once.** Every pair of sampled poses that's too close is in a zone, so at every sample of a cycle the measured gap is wider than the clearance (run.stet, review.stet).
2. **A wait never interrupts a weld,** and nor does a delay. The welds are exactly the seams and spot welds that the keyframes mark, home's included (motion.stet, review.stet). Welds with no move between them count as one. But an arm may stand at home between one cycle's last weld and the next one's first, since the car changes then.
3. **A plan is rejected exactly when its waits could leave the arms stuck,** or they start in the same zone. The rejection gives those starting poses, or else poses that can be reached and from which neither arm can move. Checking a plan always ends, and a rejected plan has no cycle (waits.stet, review.stet).

These are proved too.

- **A cycle takes each arm from home, through every keyframe, and home again.** With the switch on, an arm only ever stands at a place, with its gun on a keyframe (motion.stet, review.stet).
- **Each delay is served in full and where it belongs, and an arm waits for nothing else but a zone** that it's about to enter and the other has (delay.stet, run.stet, review.stet). That doesn't make the cycle the shortest that's safe, since a zone can hold an arm back when the two wouldn't have come close.
- **The cycle time is that cycle's length.** Its parts are the longer program, what the waits add with no delays, and what the delays add to that (costs.stet).
- **Each arm's stretch of a zone ends at a pose that's too close, and starts at one or in the weld that leads to one.** Only joining zones, a choice or the switch makes it longer. The switch grows and numbers the zones as is said below. Arms that are never too close have no zones (zones.stet, growth.stet, review.stet).
- **An arm that's chosen to go first is through its zone before the other sets out into it,** however late it is, on the page and in every cycle of the robots' programs. Its zone is whichever has the chosen number now. A choice makes that arm's stretch begin at the start, and changes nothing else about the zones, so it never adds, drops or renumbers one (turns.stet, review.stet, robots.stet).
- **The rule for warning that the zones may have new numbers misses no choice that an edit takes out of the table or brings back,** nor a flip of the switch with a choice in the table before or after. It never warns if the table shows no choice either time (numbering.stet).
- **Robots that follow an accepted plan's table, with all three of its rules, never share a zone, wait in a weld or get stuck,** however long either takes over anything (sheet.stet).
- **Nor do robots that run the programs, and they never come too close,** for any number of cycles (robots.stet). There are programs just when the switch is on and the plan is accepted, and they go through each move and spot weld in turn (listing.stet).
- **An edit to a keyframe, an elbow, a delay or a choice changes nothing else in the plan,** though the zones are worked out again. It's refused just when it would go past a limit on keyframes, time or delays (plan.stet).
- **The boxes for the floor's tags never overlap each other or run off their area,** and nor do those for the map's names. A tag's box misses all that it's told to keep clear of, and a label is only left out if it had no room wherever it was tried (labels.stet).
- **"Download it" starts a download before it erases a plan that can't be read** (../state/unreadable.stet). The compiler also checks that only saving the plan, "Download it" and "Discard it" write to the browser's storage (../app.stet).

The limits on reach, times, keyframes and delays are checked at run time, whenever a plan is opened or changed.

## What is only tested

- **The geometry is taken on trust by the proofs.** The joints, the poses between keyframes and the gap between the arms are each compared with a plain model. The clearance between one sample and the next is measured on generated plans of every kind, both on the true paths and on the arms as they're drawn.
- **Some rules about zones are only tested.** Each patch of poses has a zone of its own, a grown zone goes just when it's inside another, and joining can get a plan accepted. The proof of rule 3 lets an arm pause anywhere, so a test checks that real delays could bring about each rejection.
- **So are a rejection's reason, the choices that it names and when it offers joining,** and the rest of the warning about new numbers.
- **So are the other figures:** what one delay costs, the table's last three columns, and how near the drawn arms would come with no waits, to half a millimeter.
- **The text of the table and of programs.txt is tested,** though the numbers behind it are proved. Model robots get that text alone, and try every order of events. Those with the table keep a rule only if they find its key words beside it. Those with the programs also measure their gap, and see that a chosen arm goes first. Only a reader checks the rest of the wording.
- **Older plans keep their answers.** A test has the zones, verdicts, figures and programs of 300 plans from before there were choices or a switch.
- **All that the page shows, draws or saves is only tested,** including which plan, arm, keyframe and position it passes to the rules. That takes in the names of places, the outlines standing only at keyframes, and finding, keeping and downloading just the right unreadable plan.
- **No name or cell is cut off or overprinted.** That's measured with one font, for plans of up to 114 zones and windows from 320 to 1,440 pixels wide.
- **Touch is emulated.** A finger's drags are compared with a mouse's, and swipes are tried from the floor and the controls. Double-taps on the page, a finger that stops a coasting page, and the plan outlasting a crash of the browser were only tried by hand.

## The page's rules

### Keyframes and delays

- Drag a numbered circle on the car to move a keyframe, or double-click to add one. Drag its diamond on the timeline to retime it. Pick it to mark a spot weld, or a seam on the way to it.
- A typed x or y is rounded to the nearest millimeter, with halves away from zero. A field that's empty, isn't a number, or has a comma that could be read in two ways, such as 1,200, changes nothing. It goes back to the plan's value on Enter or when it's left.
- A position that's out of reach is moved to the edge of reach, so typing an x can change y too.
- A position that's being typed is saved before the list is reordered, and is dropped if another tab changes the plan first. Either of those cancels a drag that's under way.
- Drag a delay onto either track, and drag its end to stretch it. Picking it charts what it would cost at each length. Play or scrub the result.
- A delay keeps its own time in its arm's program, so it can end up in another move if the keyframes change. One that's added or dragged keeps the time where it was dropped, even with the switch on, and one at or past the program's end counts as just before it.
- A wait or a delay that would fall in a weld moves to the weld's start. With the switch off, either may stop an arm in the middle of a move, at once and whatever its speed. With it on, a delay is served and drawn at the last place where its arm may stand, at or before its time, and switching off puts it back.

### Zones

- Two poses are too close if their gap is within the clearance, plus half as far as each arm can travel in its step before that sample or after it. That allowance grows with speed, so a very quick plan can be rejected though its sampled poses are all far apart.
- Each patch of such pairs is one zone, unless other zones cover it.
- With the switch on, each zone grows. An arm asks for it at the last place where it may stand, at or before the time that it would have asked. It gives it back at the first place at or after the time that it would have, even in a weld, since that needs no stop. "The start" and "the end" stay. A zone that's then wholly inside another goes, and identical ones become one.
- The grown zones are then joined, if joining is on. They're numbered by when Amber asks, then when Blue asks, then when Amber gives back, with "The start" before 0.0 s. The table gives each time's place, as in "1.6 s (after 1) to 2.6 s (at 2), with Z3", and the cycle begins "at H".
- Choices come last, and all that's shown follows from the result. So the switch or a choice can get a plan rejected, or accepted.

The table has three rules for robots that follow it.

1. Zones that an arm asks for at the same time are taken **all together or not at all,** so it holds none of them while it waits. Otherwise each arm could be left waiting for the other. The owner's controllers work that way, and the table is only for controllers that do.
2. An arm gives zones back before it asks for more.
3. A cycle starts with both arms home, each having just the zones that it has from "The start".

### Who goes first

- Each zone's "Goes first" is Either, Amber or Blue. Either gives the zone to whichever arm gets there first, and to Amber in a tie. So a delay can change the order, and sometimes shortens the cycle.
- A chosen arm has the zone from the start of each cycle, and gives it back where it would have. Its cell reads "The start to …", its `START` names the zone, and it has no tag for it on the floor. The other arm asks where it would have, and waits there.
- **A choice belongs to its zone's number, and not to a space.** It stays through any other edit, and does nothing while no zone has that number. An edit or the switch can leave it on another space, so check the choices before you download the programs.
- The page warns "The zones may have new numbers. Check who goes first." when the switch is flipped, or an edit changes how many zones there are. It does so only if the table shows a choice other than Either, before or after. A drag counts as one edit, when it's let go.
- Undo, Redo and opening a plan give no warning. Nor does an edit that leaves as many zones in another order, as moving, retiming or reordering keyframes can.

### Rejected plans

A rejected plan can't be played. Its arms stay in the stuck poses, and scrubbing moves only their outlines.

| Why it's rejected | What the page offers |
|-|-|
| Both arms start in the same zone. | It tells you to move their homes apart. |
| An arm is chosen for a zone that the other starts in. | "Let either" takes that choice back. |
| One arm's home is in the way, so the other could wait for ever. | It tells you to move that home. |
| Each arm could wait for the other, because of one or two choices. | It names them, and "Let either" takes one back. |
| Each could wait for the other, and no choice is to blame. | It offers "Join the two zones" if that would join some, and otherwise says "Try letting one arm go first in both". |

Joining makes one zone of any two that could jam. It stays on until you press "Separate them", even if the switch is turned on or off.

### The robots' programs

"Robot programs" shows both arms' programs. They're always those of the current plan, without its delays. They rely on robots that move as the page draws them.

programs.txt has Amber's program and then Blue's, with single spaces, no blank lines, and a newline after every line. Millimeters are whole, with a plain hyphen for minus, and seconds have one decimal. Each place has at most one `GIVE` and one `TAKE`, in that order, and neither is ever empty. A line's zones are in numerical order.

| Line | What it means |
|-|-|
| `ARM name elbow x y` | This gives the arm, whether its elbow is left or right, and its home. |
| `START zones` | Wait until both arms have reached `START`. The arm then has just the zones that the line names, if any. |
| `MOVE keyframe x y seconds` | Go to the keyframe, turning both joints in step, smoothly from rest to rest. |
| `SEAM keyframe x y seconds` | Weld a straight line to the keyframe. |
| `SPOT seconds` | Make the keyframe's spot weld. |
| `GIVE zones` | Give these zones back. That needs no stop. |
| `TAKE zones` | Wait until all of these zones are free, and take them together. |
| `END` | The program is over. |

### Saving

- The plan is kept in the browser, and can be downloaded and opened again. The switch and the choices are part of it, and each change to one is a step to undo. The examples and older plans have the switch off, and Either for every zone.
- The page asks before an example or a file replaces a plan that hasn't been downloaded. Downloading the programs doesn't count. Undo can bring that plan back, but not once the page has been closed or reloaded, or the plan has been changed in another tab.
- If a saved plan can't be read, even one that an older version left, the page offers to download its exact text as unreadable-plan.json, or to discard it. Several such plans are offered one at a time. The offer lasts until you press either button, since the page can't tell whether a download was canceled. Meanwhile work is saved as usual, unless the browser has no room for both.

### The mouse and fingers

- A finger drags a circle as a mouse does, at once and in any direction, and the page stays still meanwhile. The plan is saved when it lifts, as one step to undo. If a touch is canceled, its keyframe or slider goes back.
- A press that moves less than 4 pixels is a click or a tap, and on a circle it only picks the keyframe. A circle can be dragged by an unpainted rim too, out to 135 mm from its middle. A finger that just misses that drags nothing, though a tap there picks the keyframe.
- Scrolling never changes the plan. A swipe from anywhere on the floor but a circle scrolls the page, while one on the timeline's tracks is a drag. A slider jumps to a finger as it lands, and goes back if the page then scrolls. A finger that lands on a slider or a circle while the page is still scrolling changes nothing.
- A double-click or double-tap that begins on something else, such as a dialog's button, adds no keyframe and moves no slider.

### What is drawn

- The map has every pose of one arm against every pose of the other. Pointing at it shows those two poses, and so do the arrow keys when it has the focus. "Show me" outlines the collision that the waits prevented.
- On the map, a zone's name is at its top left corner, and is left out if it would touch that of a lower zone that's shown.
- On the floor, a *tag* names the zones that an arm may wait for there. Tags are laid out in the order of their lowest zones, with Amber's first in a tie. Each is tried all round its arm's wait, out to about a meter. It needs room between the robots' bases, clear of the keyframes' circles, the other waits, and the earlier tags and their lines, with its own line clear of those tags too. The floor says how many had no room, and the table has every zone.
- On a track, a *band* shows when its arm is in a zone. A track grows to fit the names of up to four rows of bands. With more rows, or on a band that's too short, only the tooltip gives the name.

## Limits

- An arm has at most 30 keyframes and 60 s, and a plan has at most 12 delays of up to 8 s. At that size, a change to a keyframe takes about a fifth of a second to check, or over half a second if there are hundreds of zones.
- After a keyframe is moved by keys, the focus is on the row that took its place.
- Following "Try letting one arm go first in both" may leave the plan rejected, whichever arm is chosen.
- The page is written in Stet, whose pages are experimental, and it has only been tried in Chromium.

## The code

    stet test       # runs the tests
    stet prove      # proves the claims
    stet release    # writes the site to site/dist

site/src/rules has the types and functions, with no page in them, and review.stet is the one to read first. site/src/state has the vars, and every edit goes through edits.stet there. site/src/views has the views, each with its style sheet. AGENTS.md says where the tests go.

The page uses Stet's look, data table, code view, sortable list, undo history, tabs, menus, dialog, toasts, tooltips, shortcuts, file button and icons. It leaves out four parts that might have fit:

- It has no extra/zoomable, since the whole cell fits in view, and a drag or a double-click there edits a keyframe.
- It has no combobox, since "Goes first" has three fixed choices and nothing to type, which suits a plain select.
- It has no extra/panes, since the floor scales to the room that it has, and the panels have to rearrange themselves on a phone.
- The timeline and the floor don't use extra/sortable's `dragging`, since that has a finger rest before it lifts anything, and a drag there has to start at once.
