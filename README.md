# The Hydra Pen

The Hydra Pen is a toy for doodlers. You draw a hydra, slash off its heads, and watch copies of your
own strokes sprout lower down and jostle for room. Every head has an opinion about lunch, so each
slash moves the vote. When the beast is overgrown, you can save it as a poster, or keep it on a card
in your bestiary.

It's a web page of HTML and SVG, written in Stet, and it keeps everything in your browser. Stet's
pages are experimental, and this one has only been tried in Chromium.

## Running it

    stet run --watch     # serves it at http://127.0.0.1:8080
    stet test            # runs the tests, most of which need Chromium
    stet test --scripts  # also runs the scripts in test/, which need Python
    stet prove           # proves the claims
    stet release         # writes the site to site/dist

## The parts of a beast

- A **neck** is one line, which grows from the body or from the end of another neck.
- A **head** is the free end of a neck. It has a face, and one vote for lunch.
- A **joint** is the end of a neck that other necks grow from. Those necks are its forks.
- A **branch** is a neck together with all that grows from it.
- A beast's **doodle** is that beast exactly as it was just before its first slash.

## An example

1. Run `stet run --watch`, and open http://127.0.0.1:8080 in a browser that has nothing saved there.
   A ready-made beast with 8 heads hatches, and you have the sword in hand.
2. Point at the yellow face that's slurping a noodle. Its branch has two other heads, and turns
   golden. The line under the paper says "2 copies of the golden branch will sprout from the ringed
   joint. 8 heads will become 11."
3. Click. That head comes off, which leaves 7, and two copies of 2 heads each make 11. Sushi and
   cake now have 3 votes each, so the vote says "Sushi or Cake?"
4. Press **Make a poster**, type the name Gertrude, and press **Save as PNG**. You get Gertrude.png,
   which says "11 heads, after 1 slash" and has the doodle of 8 heads in a corner.

To draw a beast, press **Draw your own**, and make a loop for the body and then necks out of it. You
can scroll or pinch to zoom, and `?` shows the keys. Drawing and free panning need a pointer. The
rest works from the keyboard, where the view follows the head that the arrow keys pick.

## The rules

### Slashing

You can tap a head, swipe through it or its neck, or unleash Hercules to hack at random.

- A slash takes off a head with its neck. What's left of the branch that it grew from is then copied
  onto the joint one nearer the body, or onto the body itself.
- A head that's attached directly to the body never regrows.
- Each copy has exactly the structure and the opinions of its branch. A branch that loses its only
  head gets a face of its own, and so do its copies.
- The votes always add up to the number of heads.
- A slash makes 2 copies, unless you choose 1 or 3. The paper holds 500 necks, but a slash is never
  refused for lack of room. The head comes off, and as many whole copies grow as then fit, even if
  that's none or leaves the paper short of 500. Your choice of copies stays.
- A slash is short of room if fewer copies grow than you chose, so one whose copies exactly fill the
  paper isn't. It's saved and undone like any other. The line under the paper says what grew back
  and that room ran out, and Hercules stops.
- A swipe takes its heads one after another, each with the room that's left by then, and the line
  under the paper tells of the last.
- The count of slashes stops at 4,294,967,295, though the slashing goes on.

### Where the copies go

- Copies take the roomiest available directions. There's one every 10° round the joint, either
  straight or bent 45° to one side. A copy's first neck is turned, bent and, in a crowd, stretched,
  and the rest is carried along.
- The roomiest direction keeps the most of the copy's faces off other faces, off the body and above
  the waterline. Among those, it has the most clear paper, as a harmonic mean over 3 points on the
  copy's first neck and up to 24 on the rest. That's measured to every face, every neck and the
  waterline, so necks can still cross.
- The waterline is level with the bottom of the body. A crowded beast keeps above it even when its
  faces then touch, but copies from a joint that's below it take no notice of it.
- Room is measured with the beast at rest. Heads that still touch then shove each other aside.

### The preview

- Pointing at a head shows what would be copied and where to, how many heads there would be, and
  whether room is short. If no copy fits, it marks no branch and no joint.
- The preview stays with its head until the pointer has moved more than 2 pixels, or the beast
  changes. A head that the keys picked is also let go if something else changes the beast.
- A click cuts the previewed head, even if its face has drifted away, and leaves just as many heads
  as the preview said. With no preview for the pointer, as on a touch screen, a tap cuts the face
  that's under it.

### Drawing

- The body is all that its loop goes round, however many times, just as it's painted.
- A stroke that starts on a neck forks it. A neck that's drawn on from a face gets an opinion of its
  own, in place of that face's. Tapping a face with the pen changes its mind.
- A beast has at most 24 necks end to end. A stroke that would pass that limit, or the paper's, is
  refused whole.

### Names, doodles and posters

- A new beast has no name, so its poster has a suggested one, which follows the vote. A poster never
  has another beast's name.
- A typed name has up to 40 characters, and loses any spaces round it. Any character that an SVG
  file can't hold becomes a space. Emptying the field, or leaving only spaces, takes the name away.
- Naming changes no neck, vote or count. It isn't a step for Undo, and doesn't clear Undo or Redo. A
  beast that they bring back has the name that it was last given.
- A beast has no doodle until its first slash, and nothing that happens later alters it. Undoing
  that slash forgets the doodle, and Redo brings it back.
- A poster is saved as a PNG or an SVG. It shows the doodle in an inset, which covers no part of the
  beast, and whose faces have no vote.

### Saving, and replacing your own beast

- The beast on the paper is saved with its name and its doodle. The last 100 steps can be undone,
  until you reload.
- Any save that opens can be slashed and drawn on by the usual rules. One that can't be read gives
  way to the first ready-made beast. An old save that was slashed without a doodle never gets one.
- A beast is your own if it has a typed name, or if the pen drew its body or any neck, even one
  that's since been cut off. Slashes, changes of mind and strokes that were refused or undone don't
  count. A beast that was saved before the page kept track of this is your own.
- **Draw your own**, **Surprise me**, **Open** and **Open its doodle** ask before they replace your
  own beast, unless the bestiary can bring it back exactly, name included, from a card or a card's
  doodle. They never ask otherwise, and a yes is only for that very beast. One Undo takes back any
  of them.
- **Keep it** and Escape leave the beast, the tool, the view, Undo and Redo as they were, though
  Hercules stops for the question.
- **Add it and replace** replaces the beast only once its card is stored. If adding is refused, the
  question stays and says why. If you keep the beast meanwhile, its card is still made.

### The bestiary

- A card has a beast's strokes, opinions, count of slashes, name and doodle, and whether the pen
  drew on it. The beast comes out exactly as it went in, and stays through any reload until you let
  that very card go. **Let it go** asks first, and is for good.
- Nothing done on the paper changes a card, and neither adding nor letting go changes the paper,
  Undo or Redo.
- The last card that was added comes first. Its picture shows the beast at rest, and above 150 necks
  the faces are dots of their colors.
- Blank paper can't be added. Adding is also refused, and the page says why, if a card already
  matches in everything, if there are 24 cards, or if the browser can't store it.
- **Open** puts a copy on the paper, wholly in view, with the sword in hand. **Open its doodle**
  gives you the pen, and a new beast with no slashes and no name. That's your own just if the pen
  had drawn on it before the first slash.
- A card that can't be read says so, spoils no other, and takes up a place until you let it go.

### Other tabs

- Every tab shows the same beast and the same cards. Whatever one tab is doing, a beast that another
  saves is kept, or is one Undo away.
- Any change to the beast from another tab ends a swipe or Hercules's rampage, and a previewed click
  that's under way then cuts nothing. Unless only the name changed, it also ends Undo and Redo.
- A question closes, and does nothing, if another tab changes or renames the beast that it would
  replace, or removes the card that it's about. A card that was already being stored is still made.
  If another tab has just added the same beast, its card will do for **Add it and replace**.
- If two tabs save at the same moment, both come to show the later beast, and the earlier is the
  only step for Undo in the tab that saved later. But Hercules gives way. If his slash was the
  later, he stops, the other beast comes back in both tabs, and his is one Undo away in his own.
- Tabs take turns to add cards, by a lock that browsers only give to https and localhost. Elsewhere,
  two tabs that add at the same instant could make a 25th card, or two of one beast, but lose none.

### Pressing twice in haste

- A press is ignored if it's within a second and 32 pixels of a click, and that spot has since come
  under another button or dialog, or out from under one. An ignored press starts the second again,
  and no slash is previewed there meanwhile. So at any size of window, a hasty second press never
  removes a card, or changes a beast that you chose to keep.
- Every other press counts, including quick ones on one button or on the paper, and so do keys.

## Known faults

- Zoomed in, a fork that starts near the edge of a neck is refused.
- A tall, narrow beast can hardly be zoomed in on.
- A name of many emoji runs over the poster's frame.
- A beast named "..." gets posters with no file extension.

## What's proved

These hold for every hydra, though it isn't proved that nothing panics. The proofs are of the rules,
and not of the controls. It's only tested that a button, key or gesture applies the right rule to
the right head or card and does nothing else, and that the result is shown and saved.

- **A slash** at a head is never refused. It removes that head and adds its copies one joint nearer
  the body, or none for a head on the body. Each copy matches its branch down to the last dot, and
  no other neck changes. If the chosen copies fit, they all grow, and fewer grow only if one more
  would make more than 500 necks. The count of slashes goes up by one, until its limit.
- **No hydra** has more than 500 necks, or more than 24 end to end, however it was made.
- **Each copy** takes a direction with the best score for room, of those that it's offered once the
  head has gone and the earlier copies have grown. The offer and the scoring are only tested.
- **The preview** works out just as many heads as cutting that head leaves. That a click cuts that
  head is only tested.
- **A swipe** can find each other head again after a cut, and never mistakes it for a copy or
  another head. That it looks after every cut is only tested.
- **The vote** lists each dish once, in order, with a vote for each head that wants it and as many
  faces laid out. The total is the number of heads. A dish wins, and the headline names it, just
  when more heads want it than any other. A tie is between just the dishes that are level at the
  top, and lunch is off just when there are no heads. Those two headlines are only tested.
- **A new neck** adds one head with one vote. Every old head stays, with its opinion, except a face
  that the neck was drawn on from. A refused stroke changes nothing. Which strokes are accepted, and
  where they join on, are only tested.
- **A change of mind** always works, moves one vote to another dish, and changes nothing else.
- **Naming** gives the beast that name, and changes no neck, vote or count, no step for Undo or
  Redo, and no other beast's name. A beast begins with the name that it's given, and slashes, new
  necks, Undo and Redo alter no name. Blank paper from **Draw your own**, a surprise and a newly
  drawn body have no name. That Undo, Redo and **Open** bring a beast back under its own name is
  only tested.
- **The doodle** is the beast exactly as it was before its first slash, and an unslashed beast has
  none. No later slash or new neck alters it, and it opens with no slashes and no name. That it
  lasts through changes of mind, Undo and Redo is only tested.
- **The four buttons that replace a beast** do so only after a yes, or after finding that it isn't
  your own, or that a card or a card's doodle equals it. A new neck marks a beast as drawn, and a
  slash or a refused stroke leaves that mark alone. It's only tested which beasts count as your own,
  that the yes or the card was for that very beast, and that the card is still stored.
- **Every save** has first looked for another tab's. That it looks late enough is only tested.
- **A card** is only removed after a yes, and is never read as blank paper. It's only written after
  a check, which fails just when a card equals the beast or there are 24. It's only tested that the
  check is of the right beast and cards, that the cards stay in order and aren't written over, and
  that a beast reads back as it was written.

The compiler also checks that handlers only slash, draw on or replace a beast through the functions
that have those claims, apart from Undo, Redo and following another tab (app.stet). It doesn't stop
one from building a whole new hydra, as reading a save does.

## What's checked as it runs

- A save or a card can't be read if its beast or doodle is over the limits, if it has a doodle and
  no slashes, or if its name has a character that an SVG file can't hold. One that's been edited
  into another valid beast opens as that beast.
- Your own beast is only replaced if it hasn't changed since the button was pressed.
- The cards are read afresh before each add, and before your own beast is replaced without a yes.

## What's only tested

Everything else is only tested, including the geometry, the gestures, the jostling, the zoom, the
words that are shown, and when Hercules stops. These are the larger tests.

- On random drawings, each copy's direction is compared with a slow, separate measure of room, which
  follows the same definition and uses the same layout.
- Slashes are compared with a model that edits text, also on generated saves. Names are compared
  with a model, through any mix of new beasts, slashes, Undo and Redo.
- Saved posters are read back, as shapes and as pixels, for wide, tall, small and full beasts.
- The bestiary is tried with 24 beasts of 500 necks, damaged cards, a full disk and several tabs.
- Real windows are made to save at the same moment, and to wait for each other's cards. Three that
  save at once aren't tested.
- Hasty presses are tried in four sizes of window, and the page has to fit any width from 320
  pixels.

## The code

The code is in site/src, with each file's tests beside it. The files that end in `_helpers.tests`
have what the tests share, and test/ has scripts for what a page test can't do.

| Layer | Files |
|-|-|
| Rules | lunch, neck, cut, hydra, battle, outcome, room, routes, vote, named_beast, naming, sketchbook, cards |
| Geometry | geometry, skeleton, pen, blade, jostle, camera, shapes, stock |
| Words | narrator, remarks, caption |
| The beast on the paper | game, saving, animation, sword, drawing, rampage |
| Controls and their state | commands, hand, pointer, aim, haste, viewpoint, bestiary |
| Views | app, toolbar, paper, picture, faces, chatter, severed, ballot_box, poster, print_shop, gallery, question, help |

From Stet's parts, it uses the look, icons, dialog, tooltips, shortcuts, undo, gestures and
zoomable's buttons. It leaves out `Zoomable` itself, since this paper has no edges and a drag has to
draw or cut. It leaves out toasts, since one swipe can bring many messages, and data_table, since
the vote is a bar chart and the cards are pictures in one order. The cards are kept as `Storage`'s
files, since `storage.records` shows a record before it's on disk.

The PNG is made by loading the poster's SVG as a picture, which takes one of Stet's opt-outs,
`URL.any_create_object_url`. The only outside text in that SVG is the beast's name, which is
escaped.
