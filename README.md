# The Hydra Pen

Doodle a hydra, slash off its heads, and watch copies of your own strokes sprout lower down and
jostle for room. Every head has an opinion about lunch, so each slash moves the vote. When the beast
is overgrown, name it, save it as a poster, and keep it in your bestiary.

It's a web page of HTML and SVG, written in Stet. Stet's pages are experimental, and this one has
only been tried in Chromium.

    stet run --watch    # serves it at http://127.0.0.1:8080
    stet test           # runs the tests, most of which need Chromium
    stet test --scripts # also runs the scripts in test/, which need Python
    stet prove          # proves the claims
    stet release        # writes the site to site/dist

## How to use it

- **Sword.** Swipe through a head or its neck, or tap it. Point at one first to see what will be
  copied, and where to. Choose 1, 2 or 3 copies a slash, or let Hercules hack at random.
- **Pen.** After **Draw your own**, draw a loop for the body, and necks out of it. Start a stroke on
  a neck to fork it. Tap a face to change its mind.
- **Make a poster** names the beast, and saves a PNG or an SVG.
- **Bestiary** keeps up to 24 beasts, and opens them again, or the doodles that they grew from.
- Scroll or pinch to zoom, and press `?` for the keys. Drawing and free panning need a pointer. The
  rest works from the keyboard, where the view follows the head that the arrow keys pick.
- The beast on the paper is kept in your browser, with its name and its doodle. The last 100 steps
  can be undone, until you reload or another tab changes more than the name.

## The rules

1. Slashing a head takes its neck too. What's left of the branch that it grew from is then copied
   onto the joint one nearer the body.
2. Each copy has exactly the structure of that branch.
3. A head that's attached directly to the body never regrows.
4. Copies take the roomiest available directions.
5. The votes add up to the number of heads.
6. The paper never holds more than 500 necks.
7. A click on a previewed head cuts that head, and leaves just as many heads as the preview said.

**The preview**

- It stays with its head while the beast moves, until the pointer has moved more than 2 pixels or
  the beast changes. A click cuts that head, even if its face has drifted from under the pointer.
- If another tab changes the beast while the button is down, that click cuts nothing.
- With no preview for the pointer, as on a touch screen, a tap cuts the face that's under it.

**When room is short**

- A slash is never refused for lack of room. If the chosen copies wouldn't all fit, the head comes
  off anyway, and as many whole copies grow as there's room for, which may be none. The neck that
  was cut off counts as room.
- It's one slash, and is saved, undone and redone like any other. Your choice of Copies stays.
- The preview says that room is short, and how many heads there will be. If no copy fits, it marks
  no branch and no joint. Afterward, the line under the paper says what grew back, and that the
  paper ran out of room. A slash whose copies exactly fill the paper isn't short of room.
- A swipe takes its heads one after another, each with the room that's left by then. The line under
  the paper tells of the last.
- Hercules stops after the first slash that's short of room.

**Pressing twice in haste**

- At any size of window, a second tap or click on the same spot within a second never removes a
  card, or changes a beast that you chose to keep. A double click on **Keep it** is one click.
- That's because a press is ignored if it's within a second and 32 pixels of a click, and that spot
  has since come under another button or dialog, or out from under one. An ignored press starts the
  second again, and no slash is previewed there meanwhile.
- Presses in a row on one button, or on the paper, all count. So does a press anywhere else, and so
  do keys.

**Two tabs**

- Whatever one tab is doing, a beast that another saves is kept, or is one Undo away.
- If two save at the same moment, before either has heard of the other, both come to show the later
  beast. The earlier is then the only step for Undo, in the tab that saved later.
- Hercules gives way. If his slash was the later, he stops, and the other tab's beast comes back in
  both. It's then his beast that's one Undo away, in his tab.

**Your own beast**

- A beast is your own if the pen drew its body or any neck on it, even one that's since been slashed
  off, or if it has a typed name. Slashes, changes of mind and strokes that were refused or undone
  don't count. A beast that was saved before the page kept track of this is your own.
- **Draw your own**, **Surprise me**, **Open** and **Open its doodle** never replace your own beast
  unless you've said yes for that very beast, or the bestiary can bring it back exactly, name
  included, from a card or a card's doodle. Then they don't ask. Nor do they for blank paper, or for
  any other beast.
- **Keep it** and Escape leave the beast, the tool, the view, Undo and Redo as they were, though
  Hercules stops for the question. One Undo takes back **Replace it**.
- **Add it and replace** replaces the beast only once its card is stored. If adding is refused, the
  question stays and says why. If another tab has just added the same beast, that card will do. If
  you keep the beast while it's being stored, or another tab changes it, its card is still made.
- If another tab changes or renames the beast, or lets go the card that was to be opened, the
  question closes and nothing is replaced.

**Its name**

- The typed name is saved with its beast, without any spaces round it. The field takes 40
  characters. A poster never has another beast's name, and naming changes no neck, vote or count.
- A new beast has no name, so its poster has the suggested one, which follows the vote. Emptying the
  field, or leaving only spaces, takes the name away.
- Naming isn't a step for Undo, and doesn't clear Undo or Redo, even from another tab. A beast that
  they bring back has the name that it was last given.

**Its doodle**

- A beast's doodle is exactly that beast as it was just before its first slash, however much has
  happened since. Undoing the first slash forgets it, and Redo brings it back.
- An unslashed beast has none. Nor, ever, has one that was slashed before the page kept doodles.
- The poster shows it in an inset, which covers no part of the beast. Its faces have no vote.

**The bestiary**

- A beast comes out exactly as it went in, and stays there until you let that very card go. Nothing
  done on the paper changes a card, and neither adding nor letting go changes the paper, Undo or Redo.
- A card has the beast's strokes, opinions, count, name and doodle, and whether the pen drew on it.
  The last added comes first. Every tab shows the same cards, and they outlast a reload.
- Blank paper can't be added. Adding is refused, and the page says why, if a card already matches in
  everything, if there are 24 cards, or if the browser can't store it.
- **Open** puts a copy on the paper, wholly in view, with the sword in hand. **Open its doodle**
  gives you the pen, and a new beast with no slashes and no name, which is your own just if the pen
  had drawn on it before that first slash. One Undo takes back either.
- **Let it go** asks first, and is for good. The question closes if another tab removes that card.
- A card that can't be read says so, spoils no other, and takes up a place until you let it go.
- A card's picture shows the beast at rest. Above 150 necks, its faces are dots of their colors.
- Tabs take turns to add, by a lock that browsers only give to https and localhost. Elsewhere, two
  tabs that add at the same instant could make a 25th card, or two of one beast. No card is lost.

**Decided by the owner**

- A crowded beast keeps above its pond, even when its faces then touch.
- Drawing needs a pointer. With only a keyboard, you get ready-made beasts.
- A neck that's drawn on from a face gets an opinion of its own, in place of that face's.
- Only whole copies grow, even if the paper then stops short of 500 necks, and the head comes off
  where none fits. The other rules under **When room is short** stand too.
- A save that can't be read gives way to the first ready-made beast.
- Undo ends when another tab changes more than the name.

The brief left other things open, and the page decides them like this.

- A slash makes two copies unless you choose otherwise, and copies vote as their originals do.
- A branch that loses its only head gets a face of its own, and so do its copies.
- A copy's first neck may be turned, bent and, in a crowd, stretched. The rest is carried along.
- The available directions are every 10° round the joint, each straight or bent 45° either way.
- The roomiest of them keeps the most of the copy's faces off other faces, off the body and above
  the waterline. Among those, it has the most clear paper round sample points of the copy, as a
  harmonic mean. That's measured to every face, to the whole of every neck and to the waterline,
  from 3 points on the copy's first neck and up to 24 on the rest. So necks can still cross.
- The waterline is level with the bottom of the body. Copies from a joint below it take no notice of
  it.
- Room is measured with the beast at rest. Heads that still touch then shove each other aside.
- A change from another tab ends a swipe or Hercules's rampage. A picked head is let go whenever
  something else changes the beast.
- The body is all that its loop goes round, however many times, just as it's painted.
- The pen draws at most 24 necks end to end. A stroke that wouldn't fit, there or on the paper, is
  refused whole.
- Any save that opens can be slashed and drawn on by the usual rules.
- The count of slashes stops at 4,294,967,295. Later slashes happen as ever, and aren't counted.

## What's proved

These hold for every hydra, though it isn't proved that nothing panics. They share one gap: the
proofs are of the rules, and not of the controls. That a button, key or gesture applies the right
rule to the right head or card and does nothing else, and that the result is shown and saved, are
only tested.

- **Regrowth** (battle.stet, hydra.stet). A slash removes the chosen head and adds its copies one
  joint nearer the body. Each has the wounded branch's stroke, opinion and remaining forks, down to
  the last dot, even when room is short. Nothing else in the beast changes.
- **A head on the body** can always be cut, and nothing is added in its place.
- **The room on the paper** (battle.stet, hydra.stet). A slash at a head is never refused. If the
  chosen copies fit, they all grow. Fewer grow only if one more would make more than 500 necks. No
  hydra has more than 500 necks, or more than 24 end to end, however it was made.
- **The preview** (battle.stet, vote.stet). Cutting the previewed head leaves just as many heads as
  were worked out for it. That a click cuts that head is only tested, on beasts that are moving
  under the pointer.
- **The choice of direction** (battle.stet, room.stet). Of the directions that it's offered, each
  copy takes one with the best score for room, once the head has gone and the earlier copies have
  grown. Which directions are offered, and how room is scored, are only tested.
- **The vote** (vote.stet, skeleton.stet). Each dish is listed once, in order of votes, with as many
  votes as there are heads that want it, and as there are faces laid out for it. The total is the
  number of heads.
- **The winner** (vote.stet). A dish wins just when more heads want it than any other, and the
  headline then names it. A tie is between just the dishes that are level at the top, and lunch is
  off just when there are no heads. The headlines for those two are only tested.
- **A change of mind** (pen.stet) always works, moves exactly one vote to another dish, and changes
  nothing else.
- **A new neck** (pen.stet) adds one head with one vote. Every old head stays, with its opinion,
  except a face that the neck was drawn on from. A refused stroke changes nothing. Which strokes are
  accepted, and where they join on, are only tested.
- **A swipe's aim** (routes.stet). After a cut, each other head can be found again, and is never
  mistaken for a copy or for another head. That a swipe does so after every cut is only tested.
- **The count of slashes** (battle.stet) goes up by one at each slash, until it reaches its limit.
- **Naming** (sketchbook.stet) gives the beast that name, and changes no neck, vote or count, no
  step for Undo or Redo, and no other beast's name. A beast begins with the name that it's given, and
  slashes, new necks, Undo and Redo alter no beast's name. That Undo, Redo and **Open** bring a beast
  back under its own name is only tested.
- **A new beast has no name** (commands.stet, game.stet, sketchbook.stet). That's so of the blank
  paper from **Draw your own**, the beast from **Surprise me** and a newly drawn body.
- **The doodle** (battle.stet, cards.stet). The first slash keeps the beast exactly as it was,
  including whether the pen had drawn on it. No later slash or new neck alters that doodle, and an
  unslashed beast has none. The beast that's made from a doodle is the same, with no slashes and no
  name. That a doodle lasts through changes of mind, Undo and Redo is only tested.
- **The question** (app.stet, battle.stet, bestiary.stet, cards.stet). **Draw your own**, **Surprise
  me**, **Open** and **Open its doodle** replace a beast only after a yes, or after finding that it
  isn't your own, or that a card or a card's doodle equals it. A new neck marks a beast as drawn,
  and a slash or a refused stroke leaves that mark as it was. Three things are only tested: which
  beasts count as your own, that the yes or the card was for that very beast, and that the card is
  still stored.
- **Saving** (app.stet). Whatever saves the beast has first looked for another tab's save. That it
  looks late enough, and what comes of two saves at once, are only tested.
- **The cards** (app.stet, cards.stet). A card is only written after a check has passed, and only
  removed after a yes. The check fails just when a card equals the beast or there are 24 cards,
  readable or not. That it's made on that beast and the stored cards is only tested. So are the
  cards' order, that none is written over, and that a beast reads back as it was written.

The compiler also checks that handlers reach a hydra's own `slash`, `sprout` and `redraw` only
through those functions, or by hatching a ready-made beast, and that they begin a new beast only
through those four buttons or the pen (app.stet). It doesn't stop one from building a whole new
hydra, as reading a save does.

## What's checked as it runs

- A saved beast is refused as it's read if it has more than 500 necks, or more than 24 end to end.
  So is one with such a doodle, or with a doodle and no slashes. The page then starts with its first
  ready-made beast. A card like that can't be read, but one that's edited into another valid beast
  opens as that beast.
- The poster's name has only characters that an SVG file can hold. Any others that are typed become
  spaces, and a save that has one in its name is refused.
- Your own beast is only replaced if it hasn't changed since the button was pressed.
- The cards are read afresh before each add, and before your own beast is replaced without a yes. So
  **Add it and replace** reads the new card back first.

## What's only tested

- **Room.** On beasts that are doodled at random with the real pen, every copy is offered all 36
  directions with 3 bends. None of them would keep more of its faces clear, and it gets the best by
  a slow, separate measure that's taken from the drawing. That measure follows the same definition
  of room, and uses the same layout.
- **The geometry:** what's inside the body, turning strokes into necks, leaving the old faces in
  place at a fork, keeping the wobble through a bend, which heads a swipe touches, the jostling and
  the zoom.
- **The poster.** The saved SVG's shapes and the saved PNG's pixels are read back for a very wide, a
  very tall, a small and a full beast. Every neck and face is inside the SVG's picture, with the
  body and the pond, and the PNG has a face wherever the SVG does. The inset is read back too, and
  has the whole doodle and none of the beast.
- **Saves.** Generated ones, with numbers from their whole ranges, are slashed as a model says, and
  take a neck from the body.
- **Names,** against a model, through any mix of new beasts, slashes, naming, Undo and Redo.
- **The bestiary,** with 24 beasts of 500 necks, damaged cards, a full disk and several tabs.
  test/slow_adds.py holds up an add in real tabs, while others add, keep or change the beast.
- **Presses in haste,** by finger and by mouse, on the buttons that open and close each dialog, in
  four sizes of window.
- **The layout.** The page and each dialog fit windows from 320 pixels wide.
- **Two tabs.** Whatever a tab is doing, a beast that a second tab saves is kept, or is one Undo
  away, even if the first hasn't heard of it. test/two_windows.py makes real windows save at the
  same moment. Three at once aren't tested.
- **Everything else that's shown,** including the faces, the vote's figures, a tie's headline and
  the preview's words and marks. So are the gestures, when Hercules stops, undo and saving.

At the full 500 necks, a slash took about 70 ms, one swipe through 25 heads took 0.9 s, and the
jostling ran at about 25 frames a second, on a machine with no GPU.
There, 24 of the largest cards (18 MB) took 0.6 s to open, and 24 of 150 necks took 1.2 s. They
aren't read until they're wanted, and a slash took no longer for them.

## The code

It's all in site/src, with the tests beside it.

| | |
|-|-|
| The rules | lunch, neck, hydra, battle, room, routes, vote, sketchbook, cards |
| Geometry | geometry, skeleton, pen, blade, jostle, camera, shapes, stock |
| Words | narrator, remarks, caption |
| State | game, hand, aim, haste, viewpoint, rampage, commands, bestiary |
| Views | app, toolbar, paper, picture, faces, chatter, severed, ballot_box, poster, print_shop, gallery, question, help |

From Stet's parts it uses the look, icons, dialog, tooltips, shortcuts, undo, gestures and
zoomable's buttons. It leaves out `Zoomable` itself, since this paper has no edges and a drag has to
draw or cut. It leaves out toasts, since one swipe can bring many messages, and the line under the
paper shows just the latest. The vote is a bar chart of six rows, and not a table. The cards are
pictures in one fixed order, so they leave out data_table, and what the bestiary has to say stays
beside the button that was pressed. They're kept as `Storage`'s files and not by `storage.records`,
which shows a record before it's on disk.

The PNG is made by loading the poster's SVG as a picture, which takes one of Stet's opt-outs,
`URL.any_create_object_url`. The only outside text in that SVG is the beast's name, which is escaped.
