# Robots Sharing One Car

A timeline for two welding arms, Amber and Blue. It finds the spaces that they share, and adds waits that still work when either arm runs late. It runs in the browser, with no server.

It's written in Stet, whose pages are experimental, and it has only been tried in Chromium.

    stet run --watch    # serves it at http://127.0.0.1:8080, and needs Node 22.15 or later
    stet test           # runs the tests
    stet prove          # proves the claims
    stet release        # writes the site to site/dist

## Using it

- **Keyframe an arm.** Drag a numbered circle on the car, or double-click to add one. A double-click or double-tap that begins on something else, such as a dialog's button, adds no keyframe and moves no slider. Drag its diamond on the timeline to retime it. Pick it to mark a spot weld, or a seam on the way to it.
- **Use a finger as you would a mouse.** It drags a circle at once and in any direction, and the page stays still meanwhile. The plan is saved when it lifts, as one step to undo, and the keyframe goes back if the touch is canceled. A tap only picks a keyframe. A swipe from anywhere else on the floor scrolls the page, and scrolling never changes the plan.
- **Make an arm late.** Drag a delay onto either track, and drag its end to stretch it. Play or scrub the result, and read the cycle time. Picking a delay charts what it would cost at each length.
- **See why.** The map has every pose of one arm against every pose of the other, and pointing at it shows those two poses. So do the arrow keys, when it has the focus. "Show me" outlines the collision that the waits prevented.
- **Say who goes first.** Choose Amber or Blue under "Goes first" in "Zones and waits".
- **Program the robots.** Turn on "Stop only at keyframes", and open "Robot programs".
- **Get rejected.** Open "Sunroof standoff" from Examples.

The plan is kept in the browser, and can be downloaded and opened again. The page asks before an example or a file replaces a plan that hasn't been downloaded. Undo can bring that plan back, but not once the page has been closed or reloaded, or the plan has been changed in another tab. Press `?` for the keys.

If a saved plan can't be read, the page offers to download its exact text, as unreadable-plan.json, or to discard it. That goes for one that an older version of the page left, too. The offer lasts until one of those buttons is pressed, and meanwhile work is saved as usual, unless the browser has no room for both. Several such plans are offered one at a time. The page can't tell whether a download was canceled, so either button ends the offer.

## Who goes first

Each zone in "Zones and waits" has a choice, "Goes first": Either, Amber or Blue. Either gives the zone to whichever arm gets there first, and every zone has it in the examples and in older plans. Choices are part of the plan, so they're saved and downloaded with it, and each is one step to undo.

- **The chosen arm has the zone from the start of each cycle,** and gives it back where it would have. Its cell reads "The start to …", its `START` names the zone, and it has no tag for it on the floor.
- **The other arm asks where it would have,** and waits there until the zone has been given back.
- **A choice never adds, drops or renumbers a zone.** Zones are found, grown, joined and numbered as if there were no choices. The verdict, the figures, the programs and all that's drawn then follow from the choices.
- **So a choice can get a plan rejected, or accepted.** An arm can't go first in a zone that the other starts in, and a choice can leave each arm waiting for the other. The rejection then names one or two choices that keep the arms stuck, and "Let either" takes one back. "Join the two zones" is only offered for a deadlock that isn't down to a choice, and only if it would join some.
- **A choice belongs to its zone's number, and not to a space.** It stays through any other edit, and does nothing while there's no zone of that number. So an edit that renumbers the zones can leave it on another space.
- **The page warns of that when the switch is flipped, or any other edit changes how many zones there are:** "The zones may have new numbers. Check who goes first." It does so only if the table shows a choice other than Either, before or after the edit. A drag is one edit, when it's let go. Undo, Redo and opening a plan give no warning.
- **Other edits can still move a choice, with no warning.** Moving, retiming or reordering keyframes, say, can leave as many zones in another order. So check the choices before downloading the programs.

## Stopping only at keyframes

A real robot stops only at a taught point, and "Stop only at keyframes" holds the arms to that. The switch is part of the plan, so it's saved, downloaded and undone with it. It's off in the examples and in older plans.

An arm is "at 2" on arriving at keyframe 2, and "after 2" when that keyframe's spot weld ends. These are its *places*. Home is H, and the cycle begins "at H". With the switch on:

- **An arm stands only at a place,** and still never in the middle of a weld.
- **Each zone grows.** An arm asks for it at the last place where it may stand, at or before the time that it would have asked. It gives it back at the first place at or after the time that it would have, even in a weld, since that needs no stop. "The start" and "the end" stay. A zone that's then wholly inside another goes, and identical ones become one.
- **Everything else follows from the grown zones,** joining included. So the switch can get a plan rejected, or accepted.
- **Zones are numbered,** after any joining, by when Amber asks, then when Blue asks, then when Amber gives back. "The start" comes before 0.0 s. The table gives each time's place, as in "1.6 s (after 1) to 2.6 s (at 2), with Z3".
- **A delay is served in full at the last place where its arm may stand,** at or before its time, and is drawn there. One at or past the program's end counts as just before it. It keeps its own time, so switching off puts it back. One that's added or dragged while the switch is on keeps the time where it was dropped.

### The robots' programs

"Robot programs" shows both arms' programs, and downloads them as programs.txt. There are none for a rejected plan, or with the switch off. They're always those of the current plan, without its delays, and downloading them doesn't count as downloading the plan.

The file has Amber's program and then Blue's, with single spaces, no blank lines, and a newline after every line. Millimeters are whole, with a plain hyphen for minus, and seconds have one decimal.

| Line | What it means |
|-|-|
| `ARM name elbow x y` | The arm, whether its elbow is left or right, and its home. |
| `START zones` | Wait until both arms have reached `START`. The arm then has just the zones that the line names, if any. |
| `MOVE keyframe x y seconds` | Go to the keyframe, turning each joint smoothly from rest to rest. |
| `SEAM keyframe x y seconds` | Weld a straight line to the keyframe. |
| `SPOT seconds` | Make the keyframe's spot weld. |
| `GIVE zones` | Give these zones back. That needs no stop. |
| `TAKE zones` | Wait until all of these zones are free, and take them together. |
| `END` | The program is over. |

Each place has at most one `GIVE` and one `TAKE`, in that order, and neither is ever empty. A line's zones are in numerical order.

## The rules, and what's proved

These are proved for every plan and any delays. They're about the poses that are sampled every 0.1 s, and about the rules behind the page. What the page shows, and the text of the table and the programs, are only tested. The claims are in site/src/rules, and "the switch" is "Stop only at keyframes".

- **The arms are never inside the same zone at once** (run.stet). Every pair of sampled poses that's too close is in a zone, so at every sample of a cycle the measured gap is wider than the clearance that was set (review.stet).
- **An arm that's chosen to go first is through its zone before the other sets out into it,** however late it is. That holds on the page, and in every cycle of the robots' programs (turns.stet, review.stet, robots.stet). "Its zone" is whichever has the chosen number now. After an edit, or turning the switch on, that may not be the space that it was chosen for.
- **A choice never adds, drops or renumbers a zone.** It makes the chosen arm's stretch begin at the start, and changes nothing else about the zones (turns.stet, review.stet).
- **The rule for the warning about new numbers misses no choice that an edit takes out of the table or brings back into it,** nor a flip of the switch with a choice in the table before or after. It never warns when the table shows no choice either time (numbering.stet). That it warns of any other change in how many zones there are, that it's quiet otherwise, and that the page asks it once for each edit, are only tested.
- **Nothing stops an arm in the middle of a weld,** neither a wait nor a delay. The welds are exactly the seams and spot welds that the keyframes mark, home's included (motion.stet, review.stet). An arm may still wait at home between one cycle's last weld and the next one's first.
- **With "Stop only at keyframes" on, an arm only ever stands at a place,** with its gun on a keyframe (review.stet).
- **A plan is rejected exactly when its waits could leave the arms stuck,** or they start in the same zone. A rejection gives those starting poses, or else poses that can be reached and from which neither arm can move. Checking a plan always ends, and a rejected plan has no cycle (waits.stet, review.stet).
- **A cycle takes each arm from home, through every keyframe, and home again** (motion.stet, review.stet).
- **Each delay is served in full and in its place, and an arm waits for nothing else but a zone.** It goes on as soon as its delays are over and the other arm doesn't have a zone that it's about to enter (delay.stet, run.stet, review.stet). That doesn't make the cycle the shortest that's safe, since a zone can hold an arm back when the two wouldn't have come close.
- **The cycle time is that cycle's length.** Its three parts are the longer program, what the waits add with no delays, and what the delays add to that (costs.stet).
- **Each arm's stretch of a zone ends at a pose that's too close, and starts at one or in the weld that leads to one.** The switch grows it only as far as "Stopping only at keyframes" says. Joining zones, or choosing who goes first, can make it longer. Arms that are never too close have no zones (zones.stet, growth.stet, review.stet).
- **With the switch on, the zones are numbered by when Amber asks, then when Blue asks, then when Amber gives back.** That's after any joining, and before any choices (growth.stet, review.stet).
- **Robots that follow an accepted plan's "Zones and waits" table never share a zone, are never made to wait in a weld, and never get stuck,** however long either takes over anything (sheet.stet). That needs all of the table's rules:
  - Zones that an arm asks for at the same time are taken **all together or not at all.** If it takes them one at a time, each arm can be left waiting for the other.
  - An arm gives zones back before it asks for more.
  - A cycle starts with both arms home, each having just the zones that it has from "The start".
- **Robots that run the programs never share a zone, come too close, wait in a weld or get stuck,** however long either takes over any line, and for any number of cycles (robots.stet). There are programs just when the switch is on and the plan is accepted, and they go through each move and spot weld in turn (listing.stet).
- **An edit to a keyframe, an elbow, a delay or a choice changes nothing else in the plan,** though the zones are then worked out again. It's refused just when it would go past a limit on keyframes, time or delays (plan.stet). Which keyframe the page edits, and with what place, is only tested. A place that's out of reach is moved to the edge of reach, so typing an x can change y too.
- **The boxes for the floor's tags never overlap each other, or run off their area,** and nor do those for the map's names. A tag's box also misses all that it's told to keep clear of. A label is only left out if none of the places that were tried has room (labels.stet).

The compiler also checks that nothing writes to the browser's storage but saving the plan and the offer's download and discard (site/src/app.stet). It's proved that "Download it" starts a download before it erases a plan that can't be read (site/src/state/unreadable.stet). That the file has that plan's text, and that no other plan is erased, are only tested.

### Where the proofs stop

They take the geometry's answers on trust. These are only tested:

- Working out the joints for a place, the poses on the way between keyframes, and the gap between two arms. Each is compared with a plain model.
- Keeping the clearance between one sample and the next. That's measured on the straight seams and eased moves themselves, and on the arms as they're drawn. The generated plans have any clearance, homes, places and times.
- That each patch of poses has a zone of its own, and that joining zones can get a plan accepted.
- That a real delay, which can't fall in a weld, or between places with the switch on, could bring about each rejection. The proof lets an arm pause anywhere, and a test compares that with a plain search.
- The table's words. Its times, and which zones go together, are proved as numbers. A test reads them back from the text, and tries every order in which two robots could follow it. Those robots keep a rule only if they find its key words in the sentences beside the table. Only a reader checks the rest of the wording.
- The text of programs.txt. A test gives that alone to two robots, tries every order in which they could finish their lines, measures the gap where the lines put them, and sees that a chosen arm goes first. Only a reader checks how the page explains the words.
- That a grown zone goes if it's inside another, and only then, which is compared with a plain model. The names of the places in the table, and that the outlines with no waits stand only at keyframes too.
- That plans with no choices have the zones, verdicts, figures and programs that they had before there were any, and with the switch off those from before there was one. A test has those of 300 plans, with the switch off and on.
- Which choices a rejection names, and when it offers joining.
- The other figures: what one delay costs, the table's last three columns, and how near the arms would come with no waits. That last is measured on the arms as they're drawn, to half a millimeter.
- That no name or cell is cut off or overprinted on the screen. That takes in which places are tried, what a tag keeps clear of, the tags' lines, the bands, "Stuck here" and the table. It's measured in Chromium, with one font, for plans of up to 114 zones and windows from 320 to 1,440 pixels wide.
- That a plan that can't be read is found, offered byte for byte, and set aside before a save, which is the work of Stet's storage.
- That the page passes the right plan, arm and keyframe to the rules, and shows their answers. That covers all that's written, drawn, typed, double-clicked, dragged or saved. A finger's drags are compared with a mouse's, and swipes are tried from the floor and the controls, all with emulated touch. Double-taps, a finger that stops a coasting page, and that the plan outlasts a crash of the browser, were only tried by hand.

The limits on reach, times, keyframes and delays are checked at run time, whenever a plan is opened or changed.

The programs rely on robots that move as the page draws them, with `MOVE` turning both joints in step. The model is flat, and an arm stops and starts at once. It knows nothing of heights, cables, braking or the car's own shape, so it's no safety system for real robots.

## Other rules and limits

- A pose is sampled every 0.1 s. Two poses are too close if the gap is within the clearance, plus half as far as each arm can travel in its step before that sample or after it. That allowance grows with speed, so a very quick plan can be rejected though its sampled poses are all far apart.
- Each patch of such pairs is one zone, unless other zones cover it. Unless an arm is chosen to go first, a zone goes to whichever gets there first, and to Amber in a tie. So a delay can change the order, and sometimes shortens the cycle.
- Welds with no move between them count as one. But an arm may stand at home between a seam that ends there and one that starts there, since the car changes then.
- With the switch off, a wait or a delay that would fall in a weld moves to its start, and either may stop an arm in the middle of a move, at once and whatever its speed.
- An arm takes all the zones at one place together, and holds none of them while it waits. The owner's controllers take several zones all or none, and the table is only for controllers that do.
- A typed x or y is rounded to the nearest millimeter, with halves away from zero. A field that's empty or isn't a number changes nothing, and goes back to the plan's value on Enter or when it's left. So does one with a comma that could be read in two ways, such as 1,200.
- A place that's being typed is saved before the list is reordered. It's dropped if another tab changes the plan first. Either of those cancels a drag that's under way, and a slider goes back if its touch is interrupted.
- A circle can be dragged by an unpainted rim too, out to 135 mm from its middle. A finger that just misses that drags nothing, though a tap there picks the keyframe. A press that moves less than 4 pixels is a click or a tap.
- A slider jumps to a finger as it lands, and goes back if the page then scrolls. A finger that lands on a slider or a circle while the page is still scrolling changes nothing. A swipe that begins on the timeline's tracks is a drag, and doesn't scroll.
- A delay is tied to a time in its arm's own program. It stays at that time if the keyframes change, and so can end up in another move.
- A home that's in the other arm's way is rejected too, since that arm could wait for ever.
- A rejected plan can't be played. Its arms stay in the stuck poses, and scrubbing moves only their outlines. "Join the two zones" makes one zone of any two that could jam, and stays on until they're separated again, even if the switch is turned on or off.
- Tags are placed on the floor in the order of their lowest zones, with Amber's first in a tie. Each is tried all round its arm's wait, out to about a meter, and is left out if it has no room there. Room means on the floor between the robots' bases, and clear of the keyframes' circles, the other waits, and the earlier tags and their lines, with its own line clear of those tags too. The floor says how many are left out, and the table has every zone.
- A track grows to fit the names of up to four rows of bands. With more rows, or on a band that's too short, the name is left out, and the band's tooltip gives it.
- On the map, a zone's name is at its top left corner, and is left out if it would touch that of a lower zone that's shown.
- After a keyframe is moved by keys, the focus is on the row that took its place.
- Following "Try letting one arm go first in both" may leave the plan rejected, whichever arm is chosen.
- An arm has at most 30 keyframes and 60 s, and a plan has at most 12 delays of up to 8 s. At that size, a change to a keyframe takes about a fifth of a second to check, or over half a second if there are hundreds of zones.

## The code

site/src/rules has the types and functions, with no page in them, and review.stet is the place to start. site/src/state has the vars, and site/src/views has the views, each with its style sheet.

It uses Stet's look, data table, code view, sortable list, undo history, tabs, menus, dialog, toasts, tooltips, shortcuts, file button and icons. It leaves out four parts that might have fit:

- extra/zoomable, since the whole cell fits in view, and a drag or a double-click there edits a keyframe.
- The combobox, since "Goes first" has three fixed choices and nothing to type, which suits a plain select.
- extra/panes, since the floor scales to the room that it has, and the panels have to rearrange themselves on a phone.
- extra/sortable's `dragging` for the timeline and the floor, since it has a finger rest before it lifts anything, and a drag there has to start at once.
