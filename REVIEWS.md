# Reviews

## 2027-01-09, at 1875ac6

I drove the built page in Chromium with real mouse, key and touch events. Places are in pixels, in
a window of 1280 by 800.

### Bugs, worst first

**1. A click can cut another head than the one that's previewed, or none.** It happens when you
point at a face just after a slash, while the beast is still moving, and then keep the mouse still.

- *Input.* With nothing saved, choose 3 copies, give the paper the focus, and press → and Enter 18
  times, for 45 heads. Reload, choose 3 copies again and let it settle. Click the face at (285, 385),
  for 125 heads. A tenth of a second later, move to (206, 553). Wait 3 seconds, and click there.
- *Right answer.* As many heads as the preview says. That's rule 7 in README.md, and a "must hold"
  of the ticket.
- *What it did.* Right up to the click, the line said "125 heads will become 127". The click left
  202. At (258, 439), it said 202 and left 128.
- *A shorter way to the miss.* On the first beast, click (458, 327), move at once to (546, 209), wait
  and click. The line says "15 heads will become 18", and nothing is cut. In 45 such clicks on random
  faces of the first beast as it grew, 7 cut nothing and 1 cut the wrong head.

**2. A body that's drawn by going round twice refuses necks that start inside it.**

- *Input.* Press **Draw your own**. In one stroke, go twice round a circle of radius 90 about
  (480, 540). Then draw from its middle up to (480, 300).
- *Right answer.* A neck with a face. The page draws an ordinary solid body, and the stroke starts
  on it.
- *What it did.* It refused, with "A neck has to start on the body, or on another neck." So it did
  from all six places that I tried inside the body, and likewise after 1¾ turns. After 1½ turns it
  refused two of the six. After 1, 1¼ or 3 turns, it took them all.

**3. Zoomed in, or on a large screen, a fork that starts on a neck is refused.**

- *Input.* Draw a body, and a straight neck up from it. Press **Zoom in** twice. Start a stroke low
  on that neck, about 25 pixels to one side of its middle, which is well inside its green skin, and
  draw outward.
- *Right answer.* A fork. README.md and the help say "Start a stroke on a neck to fork it."
- *What it did.* It refused, with the same "A neck has to start on the body, or on another neck."
  About half of the neck's width is refused. With no zoom, about a third is at 2560 by 1440, and its
  edges are at 1920 by 1080.

**4. A name of many emoji runs over the poster's frame.** This one only looks bad.

- *Input.* Name the beast with 13 🐉, or with 20.
- *Right answer.* The name is set small enough to fit, as 40 Ws are.
- *What it did.* It's 1,396 wide on a poster of 1,400, and covers both lines of the frame on each
  side.

### For the owner to decide

README.md names each of these, so they aren't counted as bugs.

- **A save that can't be read is replaced without a word.** With my drawing's save cut short by 5
  characters, the page opened on the first ready-made beast and said nothing. The next slash was
  saved in its place. The old text stays in the browser's storage, but the page offers no way to it.
- **One slash in another tab ends "Undo can bring it back for now".** I replaced my own beast in one
  tab, and slashed the new one in a second. Undo was then off in the first, and my beast was gone.
  The question warns only of a reload.
- **The paper can "run out of room" well short of 500 necks.** A swipe through a wide fan ended at
  467 necks, with "The paper ran out of room. Nothing grew back." The ticket says that the last slash
  fills the paper. This is the open question at the top of README.md.

### What else I tried, and found right

- 330 slashes by keyboard, with 1 to 3 copies, against a model of my own. Of those, 108 were short
  of room. The saved tree, the preview, the votes, the count and the doodle all agreed with it.
- Swipes through hundreds of heads on 500 necks of 40 dots, and one Undo for each. The longest made
  330 slashes, and took 12 s.
- A beast 24 necks deep, through a slash, a reload, a card, its doodle and Undo.
- Names with markup, slashes and Hebrew, in both posters and on cards.
- A second tab's changes while the first was frozen, or away and then brought back with Back.
- Full storage, which the page reports. Shortcuts behind each dialog. A tap and a pinch by touch.
