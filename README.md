# The Hydra Pen

Doodle a hydra, slash off its heads, and watch copies of your own strokes sprout lower down and
jostle for room. Every head has an opinion about lunch, so each slash moves the vote. When the beast
is overgrown, name it and save it as a poster.

It's a web page of HTML and SVG, written in Stet. Stet's pages are experimental, and this one has
only been tried in Chromium.

    stet run --watch    # serves it at http://127.0.0.1:8080
    stet test           # runs the tests, many of which need Chromium
    stet prove          # proves the claims
    stet release        # writes the site to site/dist

## How to use it

- **Sword.** Swipe through a head or its neck, or tap it. Point at one first to see what will be
  copied, and where to. Choose 1, 2 or 3 copies a slash, or let Hercules hack at random.
- **Pen.** After **Draw your own**, draw a loop for the body, and necks out of it. Start a stroke on
  a neck to fork it. Tap a face to change its mind.
- **Make a poster** saves a PNG or an SVG.
- Scroll or pinch to zoom, and press `?` for the keys. Drawing and panning need a pointer. The rest works
  from the keyboard. The beast is kept in your browser, and the last 100 steps can be undone until
  you reload.

## The rules

1. Slashing a head takes its neck too. What's left of the branch that it grew from is then copied
   onto the joint one nearer the body.
2. Each copy has exactly the structure of that branch.
3. A head that's attached directly to the body never regrows.
4. Copies take the roomiest available directions.
5. The votes add up to the number of heads.

The brief left some things open, and the page decides them like this.

- A slash makes two copies unless you choose otherwise, and copies vote as their originals do.
- A branch that loses its only head gets a face of its own, and so do its copies.
- A copy's first neck may be turned, bent and, in a crowd, stretched. The rest is carried along.
- The available directions are every 10° round the joint, each straight or bent 45° either way.
  *Room* is the clear paper round sample points of the copy, as a harmonic mean, with the beast at
  rest. The pond counts as crowded. Heads that still touch then shove each other aside.
- The paper holds 500 necks, and the pen draws at most 24 end to end. A slash or a stroke that
  wouldn't fit is refused whole, so no rule is bent to make it fit.

## What's proved

These hold for every hydra.

- **Regrowth** (hydra.stet, battle.stet). A slash removes that one head and adds the chosen number
  of copies, one joint nearer the body. Each has the wounded branch's stroke, opinion and remaining
  forks, down to the last dot. Nothing else in the tree changes.
- **A head on the body** can always be cut from the tree, and nothing is added in its place.
- **A refused slash** changes nothing, and no hydra has more than 500 necks, even one that's read
  from storage.
- **The vote** (vote.stet). Each dish is listed once, in order of votes, with as many votes as there
  are heads that want it. The total is the number of heads.
- **The choice of direction** (room.stet). Of the poses that are offered for a copy, none has a
  higher score for room than the one that's chosen.

## What's only tested

- That the score is a fair measure of room, that all 36 directions are offered, and that each copy
  is given the pose that was chosen for it, among the copies before it.
- That the search for room refuses a slash only when the paper is full.
- All of the geometry: turning strokes into necks, keeping the wobble through a bend, which heads a
  swipe touches, the jostling and the zoom.
- Everything that's shown, including the faces, the vote's figures and winner, and the poster. So are
  the gestures, undo, saving, and a second tab.

At the full 500 necks, the jostling ran at about 25 frames a second on a machine with no GPU.

## The code

It's all in site/src, with the tests beside it.

| | |
|-|-|
| The rules | lunch, neck, hydra, battle, room, vote |
| Geometry | geometry, skeleton, pen, blade, jostle, camera, shapes, stock |
| Words | narrator, remarks |
| State | game, hand, aim, viewpoint, rampage, commands |
| Views | app, toolbar, paper, picture, faces, chatter, severed, ballot_box, poster, print_shop, help |

From Stet's parts it uses the look, icons, dialog, tooltips, shortcuts, undo, gestures and
zoomable's buttons. It leaves out `Zoomable` itself, since this paper has no edges and a drag has to
draw or cut. It leaves out toasts, since one swipe can bring many messages, and the line under the
paper shows just the latest. The vote is a bar chart of six rows, and not a table.

The PNG is made by loading the poster's SVG as a picture, which takes one of Stet's opt-outs,
`URL.any_create_object_url`. The only outside text in that SVG is the beast's name, which is escaped.
