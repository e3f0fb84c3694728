# Reviews

## 2027-01-09, at 5cfcbc8

Two small bugs. I found no lost design, wrong cut or panic.

### Bugs

**1. One Undo takes back two typed settings, if they're 1 mm apart.**

- Input: click Half turn and Panel, type 550 into Width, press Enter and Close. Open Panel again,
  type 551, press Enter and Close. Click Undo.
- Right: the width is 550. README.md says that each number that's typed is a step to undo.
- Seen: the width is 400, and 550 is no longer in the history.

**2. On a small phone, toasts cover Panel's buttons.**

- Input: at 375 × 553, with a design of your own open and three more on the shelf, choose those three
  a second apart, and open Panel.
- Right: no toast is on a button. The ticket says "Keep toasts off every dialog's buttons", and
  README.md says that they are.
- Seen: the third toast hides Zoom in, Zoom out and Show all until the oldest fades, and a tap there
  would land on the toast. At 360 × 640 and 320 × 568, three toasts overlap them too. At 375 × 667, once the
  dialog is scrolled down to its downloads, one toast covers Width and Height.

### For the owner to decide

None of these is counted as a bug. I saw each one.

- **Joined and unjoined sheets look alike, but their numbers differ.** For Bat & Ghost's first panel,
  both are saved as "Bat & Ghost panel Bat (first) sheet 1 of 3.svg", with the same heading and
  footer. One has 16 pieces and the other 6. Someone who downloads both can cut from a mixed set.
- **A strip that nobody could cut isn't small, if it's long.** Plain Half turn at 501 × 500, tile size
  250, on 300 × 300 mm sheets, has four strips of 0.5 × 250 mm. With the box ticked they aren't joined
  or ringed, and the page says "No piece is small".
- **Undo can lose a design.** Click Half turn, draw a beak, Undo twice and click Slide. The beak is
  neither on the shelf nor in Redo. README.md does say that Undo shelves nothing.
- **Dismiss deletes an unreadable design with one click,** while the shelf's × asks first.
- **Joining can get a panel refused, and the refusal doesn't say so.** Plain Half turn at 381 × 381,
  tile size 190, is offered on A4 until the box is ticked. The advice doesn't mention unticking.
- **Joining can remove a creature altogether.** On plain Half turn, redraw Day's right edge to leave
  it a thin C with 4.9% of the page. At 120 × 80, tile size 20, ticking leaves no Day. The table does
  show 0. Unticked, the numbers of those whole Days spill over their outlines, though README.md says
  that a number which won't fit goes in the margin. They're still easy to read.

### What I tried

All of it was on the built site, in Chromium.

- About 5,200 random panels, ticked and unticked, on the finished pairs, the plain floors and tangled
  outlines, many with joints right on the border. From the downloaded files I checked the total area,
  the order and numbers, that no small piece is left, and each small piece's neighbor. On about 4,000
  sheets I checked that each piece is there once, with its area and perimeter, and on 1,300 the gaps
  and margins. Five neighbors differed from mine, all at the very edge of the 0.01 mm tie, which the
  files are too coarse to settle. I measured one again at seven times the size, and the page was
  right. Two outlines on one panel doubled back by 0.001 mm, which is the files' rounding.
- On 36 panels, the ticked and unticked plans pixel by pixel. No detail moved on a piece that isn't
  small.
- About 3,000 random gestures with the six drawing tools, with Undo, Redo and reloads. After 564 of
  them I checked for myself that neither outline crosses itself, and that the shares are right.
- Odd entries and names, and a download straight after typing, by mouse and by touch. Copies that are
  cut short, empty, deeply nested, out of range or opened twice.
- Two tabs, a full storage, a killed browser, and a click just as it reopens. A limb 25 tiles long,
  and a 3000 × 3000 panel with 280 details on one creature, which took 1.5 seconds.

I didn't try a pen, any other browser, or outlines of many thousands of points.
