# Robots Sharing One Car

A timeline for two welding arms, Amber and Blue. It finds the spaces that they share, and adds waits that still work when either arm runs late. It runs in the browser, with no server.

It's written in Stet, whose pages are experimental, and it has only been tried in Chromium.

    stet run --watch    # serves it at http://127.0.0.1:8080, and needs Node 22.15 or later
    stet test           # runs the tests
    stet prove          # proves the claims
    stet release        # writes the site to site/dist

## Using it

- **Keyframe an arm.** Drag a numbered circle on the car, or double-click to add one. Drag its diamond on the timeline to retime it. Pick it to mark a spot weld, or a seam on the way to it.
- **Make an arm late.** Drag a delay onto either track, and drag its end to stretch it. Play or scrub the result, and read the cycle time. Picking a delay charts what it would cost at each length.
- **See why.** The map has every pose of one arm against every pose of the other, and pointing at it shows those two poses. "Show me" outlines the collision that the waits prevented.
- **Get rejected.** Open "Sunroof standoff" from Examples.

The plan is kept in the browser, and can be downloaded and opened again. Press `?` for the keys.

## The rules, and what's proved

These are proved for every plan and any delays. The claims are in site/src/rules.

- **The arms are never inside the same zone at once** (run.stet). Every pair of sampled poses that's judged too close is in a zone, so a cycle never has such a pair (review.stet).
- **Nothing stops an arm in the middle of a weld,** neither a wait nor a delay (run.stet).
- **A plan is rejected exactly when its waits could leave the arms stuck,** or they start in the same zone. A rejection gives those starting poses, or else poses that can be reached and from which neither arm can move (waits.stet, review.stet). A rejected plan has no cycle, and an accepted one always ends with both arms home (run.stet).

The proofs are about numbered poses. The rest is only tested:

- Turning keyframes into poses and weld steps, measuring the gap between two arms, and keeping the clearance between one sample and the next. These are tried on generated programs.
- That a zone is no bigger than it has to be, that no wait is needless, and that each delay is served in full.
- That a real delay, which can't fall in a weld, could bring about each rejection. The proof lets an arm pause anywhere, and a test compares that with a plain search.
- The cycle time and the other figures, and all that's drawn, dragged or saved.

The model is flat, and an arm stops and starts at once. It knows nothing of heights, cables, braking or the car's own shape, so it's no safety system for real robots.

## What the brief left open

- A pose is sampled every 0.1 s. Two poses are too close if the gap is within the clearance, plus as far as each arm can move in half a sample.
- Each patch of such pairs is one zone, unless it lies inside another's. A zone goes to whichever arm gets there first, and to Amber in a tie. So a delay can change the order, and sometimes shortens the cycle.
- Welds with no move between them count as one. A wait or a delay that would fall in a weld moves to its start.
- A delay is tied to a time in its arm's own program. It stays at that time if the keyframes change.
- A home that's in the other arm's way is rejected too, since that arm could wait for ever.
- A rejected plan can't be played. Its arms stay in the stuck poses, and scrubbing moves only their outlines. "Join the two zones" makes one zone of any two that could jam, and stays on until they're separated again.
- An arm has at most 30 keyframes and 60 s, and a plan has at most 12 delays of up to 8 s. At that size, a change to a keyframe takes about a fifth of a second to check.

## The code

site/src/rules has the types and functions, with no page in them, and review.stet is the place to start. site/src/state has the vars, and site/src/views has the views, each with its style sheet.

It uses Stet's look, data table, sortable list, undo history, tabs, menus, dialog, toasts, tooltips, shortcuts, file button and icons. It leaves out three parts that might have fit:

- extra/zoomable, since the whole cell fits in view, and a drag or a double-click there edits a keyframe.
- extra/panes, since the floor scales to the room that it has, and the panels have to rearrange themselves on a phone.
- extra/sortable's `dragging` for the timeline, since it has a finger rest before it lifts anything, and scrubbing has to start at once.
