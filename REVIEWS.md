# Reviews

## 2027-01-09, at 1875ac6

I drove the built page in Chromium with real mouse, key and touch events. Places are in pixels, in
a window of 1280 by 800.

### Bugs, worst first

**1. A click can cut another head than the one that's previewed, or none.** It happens when you
point at a face just after a slash, while the beast is still moving, and then keep the mouse still.

- *Input.* With nothing saved, choose 3 copies, give the paper the focus, and press → and Enter 18
  times, for 45 heads. Reload, choose 3 copies again and let it settle. Click the face at (285, 385),
  for 125 heads. A tenth of a second later, move to (206, 553). Wait 3 seconds, and click there.
- *Right answer.* As many heads as the preview says. That's rule 7 in README.md, and a "must hold"
  of the ticket.
- *What it did.* Right up to the click, the line said "125 heads will become 127". The click left
  202. At (258, 439), it said 202 and left 128.
- *A shorter way to the miss.* On the first beast, click (458, 327), move at once to (546, 209), wait
  and click. The line says "15 heads will become 18", and nothing is cut. In 45 such clicks on random
  faces of the first beast as it grew, 7 cut nothing and 1 cut the wrong head.

**2. A body that's drawn by going round twice refuses necks that start inside it.**

- *Input.* Press **Draw your own**. In one stroke, go twice round a circle of radius 90 about
  (480, 540). Then draw from its middle up to (480, 300).
- *Right answer.* A neck with a face. The page draws an ordinary solid body, and the stroke starts
  on it.
- *What it did.* It refused, with "A neck has to start on the body, or on another neck." So it did
  from all six places that I tried inside the body, and likewise after 1¾ turns. After 1½ turns it
  refused two of the six. After 1, 1¼ or 3 turns, it took them all.

**3. Zoomed in, or on a large screen, a fork that starts on a neck is refused.**

- *Input.* Draw a body, and a straight neck up from it. Press **Zoom in** twice. Start a stroke low
  on that neck, about 25 pixels to one side of its middle, which is well inside its green skin, and
  draw outward.
- *Right answer.* A fork. README.md and the help say "Start a stroke on a neck to fork it."
- *What it did.* It refused, with the same "A neck has to start on the body, or on another neck."
  About half of the neck's width is refused. With no zoom, about a third is at 2560 by 1440, and its
  edges are at 1920 by 1080.

**4. A name of many emoji runs over the poster's frame.** This one only looks bad.

- *Input.* Name the beast with 13 🐉, or with 20.
- *Right answer.* The name is set small enough to fit, as 40 Ws are.
- *What it did.* It's 1,396 wide on a poster of 1,400, and covers both lines of the frame on each
  side.

### For the owner to decide

README.md names each of these, so they aren't counted as bugs.

- **A save that can't be read is replaced without a word.** With my drawing's save cut short by 5
  characters, the page opened on the first ready-made beast and said nothing. The next slash was
  saved in its place. The old text stays in the browser's storage, but the page offers no way to it.
- **One slash in another tab ends "Undo can bring it back for now".** I replaced my own beast in one
  tab, and slashed the new one in a second. Undo was then off in the first, and my beast was gone.
  The question warns only of a reload.
- **The paper can "run out of room" well short of 500 necks.** A swipe through a wide fan ended at
  467 necks, with "The paper ran out of room. Nothing grew back." The ticket says that the last slash
  fills the paper. This is the open question at the top of README.md.

### What else I tried, and found right

- 330 slashes by keyboard, with 1 to 3 copies, against a model of my own. Of those, 108 were short
  of room. The saved tree, the preview, the votes, the count and the doodle all agreed with it.
- Swipes through hundreds of heads on 500 necks of 40 dots, and one Undo for each. The longest made
  330 slashes, and took 12 s.
- A beast 24 necks deep, through a slash, a reload, a card, its doodle and Undo.
- Names with markup, slashes and Hebrew, in both posters and on cards.
- A second tab's changes while the first was frozen, or away and then brought back with Back.
- Full storage, which the page reports. Shortcuts behind each dialog. A tap and a pinch by touch.

## 2027-01-09, a second look, at fe7d336

I looked where the review above didn't, again in Chromium, in a window of 1280 by 800. The code
hasn't changed since then, so its four bugs are still open, and these are four more.

### Bugs, worst first

**5. Hercules in one window can wipe out what's just been done in another, and no Undo brings it
back.** It's a matter of timing, so it takes several tries.

- *Input.* Open the page in two windows, both in sight, and take the pen in the second. In the
  first, choose 3 copies and unleash Hercules on a ready-made beast. Once it has 70 heads, and while
  he's still at work, draw a neck from the body in the second.
- *Right answer.* He stops, and the neck stays. README.md says "A change from another tab ends a
  swipe or Hercules's rampage", and "Whatever a tab is doing, a beast that a second tab saves is
  kept, or is one Undo away."
- *What it did.* In 2 of 21 tries, the neck was saved and then vanished from both windows, without a
  word, and he slashed on. Undo was off in the second window. In the first, it went back to before
  the rampage, without the neck. With **Surprise me** in place of the stroke, the new beast was lost
  in 3 of 12 tries at 80 heads or more, and in none of 12 at 40 or fewer. With Hercules in a hidden
  tab, the neck was kept all 19 times.

**6. A double click on Keep it slashes the beast that you chose to keep,** if there's a face behind
the button.

- *Input.* With nothing saved, choose 3 copies, give the paper the focus, and press → and Enter 18
  times, for 45 heads. Name the beast, reload and let it settle. Press **Surprise me**, and double
  click **Keep it** at (530, 448).
- *Right answer.* 45 heads and 18 slashes, as after a single click. README.md says that **Keep it**
  leaves the beast, Undo and Redo as they were. A double click on **Let it go** does count as one.
- *What it did.* It left 98 heads and 19 slashes, and saved that, with the clicks 0.05, 0.15 or 0.3
  seconds apart. Undo is offered, but a step that was waiting for Redo is gone. With the pen in
  hand, a double click at (557, 449) changed a head's vote. On a beast of 335 heads, my first try at
  the middle of the button cut one.

**7. A tall, narrow beast can hardly be zoomed in on.**

- *Input.* Press **Draw your own**, and draw a body of radius 70 about (480, 600). Press **Zoom
  out** 4 times, and draw a neck from the body straight up to the top of the paper. Take the sword,
  and press **Zoom in** 15 times.
- *Right answer.* A close view, as of the first beast, whose faces get to 134 pixels across.
- *What it did.* The face went from 5 pixels across to 14, and no further. **Zoom in** stayed
  enabled, and did nothing.

**8. A beast named "..." gets posters with no file extension.** This one is slight.

- *Input.* Name the beast `...`, and press **Save as PNG** and **Save as SVG**.
- *Right answer.* Files that end in .png and .svg.
- *What it did.* The files were called just `png` and `svg`.

### For the owner to decide

- **On a phone, tapping Let it go twice can remove a card for good.** At 390 by 664, **Yes, let it
  go** appears right under the finger that tapped the first card's **Let it go**. A quick double tap
  is ignored. But a second tap half a second later removed the card, and so did one of two tries at
  0.35 seconds. The page did ask, so I haven't counted it as a bug.

### What else I tried, and found right

- Storage that's blocked, or that fills up partway. The beast stayed on the paper, and Undo brought
  it back after **Replace it**. With storage blocked, **Add it and replace** replaced nothing.
- The bestiary on a plain http address, where there are no locks.
- A long press, and clicks that drift by up to 5 pixels among 335 heads. Each left as many heads as
  its preview said. A longer drift counts as a swipe, and once cut three.
- Seven rampages to a full paper. At most one face in each had its middle below the waterline, and
  only just.
- Zigzag, wavy and spiral necks. Opening the help in the middle of a swipe.
- Escape with one dialog over another, a click outside the help, and Redo's shortcut once the Undo
  button is off.
- A name typed through an input method, with the shortcuts' letters in it, or of 40 Chinese
  characters.
- The question in dark mode. The poster's dialog and the preview's line, in five windows from 320 by
  568 to 1280 by 500.
