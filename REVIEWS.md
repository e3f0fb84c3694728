# Reviews

## 2027-01-09, at 5cfcbc8

Two small bugs. I found no lost design, wrong cut or panic.

### Bugs

**1. One Undo takes back two typed settings, if they're 1 mm apart.**

- Input: click Half turn and Panel, type 550 into Width, press Enter and Close. Open Panel again,
  type 551, press Enter and Close. Click Undo.
- Right: the width is 550. README.md says that each number that's typed is a step to undo.
- Seen: the width is 400, and 550 is no longer in the history.

**2. On a small phone, toasts cover Panel's buttons.**

- Input: at 375 × 553, with a design of your own open and three more on the shelf, choose those three
  a second apart, and open Panel.
- Right: no toast is on a button. The ticket says "Keep toasts off every dialog's buttons", and
  README.md says that they are.
- Seen: the third toast hides Zoom in, Zoom out and Show all until the oldest fades, and a tap there
  would land on the toast. At 360 × 640 and 320 × 568, three toasts overlap them too. At 375 × 667, once the
  dialog is scrolled down to its downloads, one toast covers Width and Height.

### For the owner to decide

None of these is counted as a bug. I saw each one.

- **Joined and unjoined sheets look alike, but their numbers differ.** For Bat & Ghost's first panel,
  both are saved as "Bat & Ghost panel Bat (first) sheet 1 of 3.svg", with the same heading and
  footer. One has 16 pieces and the other 6. Someone who downloads both can cut from a mixed set.
- **A strip that nobody could cut isn't small, if it's long.** Plain Half turn at 501 × 500, tile size
  250, on 300 × 300 mm sheets, has four strips of 0.5 × 250 mm. With the box ticked they aren't joined
  or ringed, and the page says "No piece is small".
- **Undo can lose a design.** Click Half turn, draw a beak, Undo twice and click Slide. The beak is
  neither on the shelf nor in Redo. README.md does say that Undo shelves nothing.
- **Dismiss deletes an unreadable design with one click,** while the shelf's × asks first.
- **Joining can get a panel refused, and the refusal doesn't say so.** Plain Half turn at 381 × 381,
  tile size 190, is offered on A4 until the box is ticked. The advice doesn't mention unticking.
- **Joining can remove a creature altogether.** On plain Half turn, redraw Day's right edge to leave
  it a thin C with 4.9% of the page. At 120 × 80, tile size 20, ticking leaves no Day. The table does
  show 0. Unticked, the numbers of those whole Days spill over their outlines, though README.md says
  that a number which won't fit goes in the margin. They're still easy to read.

### What I tried

All of it was on the built site, in Chromium.

- About 5,200 random panels, ticked and unticked, on the finished pairs, the plain floors and tangled
  outlines, many with joints right on the border. From the downloaded files I checked the total area,
  the order and numbers, that no small piece is left, and each small piece's neighbor. On about 4,000
  sheets I checked that each piece is there once, with its area and perimeter, and on 1,300 the gaps
  and margins. Five neighbors differed from mine, all at the very edge of the 0.01 mm tie, which the
  files are too coarse to settle. I measured one again at seven times the size, and the page was
  right. Two outlines on one panel doubled back by 0.001 mm, which is the files' rounding.
- On 36 panels, the ticked and unticked plans pixel by pixel. No detail moved on a piece that isn't
  small.
- About 3,000 random gestures with the six drawing tools, with Undo, Redo and reloads. After 564 of
  them I checked for myself that neither outline crosses itself, and that the shares are right.
- Odd entries and names, and a download straight after typing, by mouse and by touch. Copies that are
  cut short, empty, deeply nested, out of range or opened twice.
- Two tabs, a full storage, a killed browser, and a click just as it reopens. A limb 25 tiles long,
  and a 3000 × 3000 panel with 280 details on one creature, which took 1.5 seconds.

I didn't try a pen, any other browser, or outlines of many thousands of points.

## 2027-01-09, at 98ea4fb

A second look, where the review above didn't go. Four more bugs, of which one can lose work. I found
no wrong cut or panic. The code hasn't changed since that review, so its two bugs still stand.

"The beak" is the one in TICKET.md. Pixels are in a window of 1328 × 1000, where it runs from
(868, 500) through (888, 430) to (948, 500).

### Bugs

**1. Making room, as the page advises, doesn't save the open design.**

- Input: rename Bird, and click Half turn, which shelves it. Fill the browser's storage, draw the
  beak, and click Slide. The page says "To save it, leave it open, and then keep a copy or remove
  some of your designs." Click Leave it open, remove the shelved design, wait 15 seconds and reload.
- Right: the beak is still there. There was room for it, and the person did what the page said would
  save it.
- Seen: plain Half turn opens, and the shelf is empty, so both designs are gone. The earlier notice,
  "Your changes couldn't be saved on this device", did stay up, but nothing said that another step
  was needed.

**2. A patch that's drawn round a beak goes to the other creature.**

- Input: on Half turn, draw the beak. With Patch, start on the outline at its foot, and go round it
  about 3 pixels outside: (868, 500), (865, 499), (887, 425), (952, 499), (948, 500), and back.
- Right: Day's beak is filled. 85% of the patch is on Day, and README.md says that a patch begun on
  an outline "goes to whichever creature there has the most of it". The tool's hint is "Draw round a
  wing, a belly or a spot to fill it with color."
- Seen: the beak stays plain, and every Night gets a thin rim of color. It's the same at 1 pixel
  outside, with 94% on Day. Of 40 tracings of the beak with a wobble of 3 pixels, 11 went to Night.

**3. A hand that rests on Panel's picture spoils it, even after the hand has lifted.**

- Input: open Panel, rest a touch on the plan, and tap Next with a pen. Lift the touch. Then swipe
  left across the sheet with one finger.
- Right: the next sheet shows, as it does if no hand has rested there. README.md says that a hand
  that was already resting does nothing, "anywhere on the page".
- Seen: the sheet zooms to 2.4 times its size, and doesn't turn. So it does on each later swipe, by
  finger, pen or mouse, even after Show all, until Panel is closed. A pen that swipes while the hand
  still rests zooms too. If the pen lands before the hand, all is well.

**4. The ground that changes hands flashes black.**

- Input: on Half turn, draw the beak, and watch the next second.
- Right: the beaks glow gold. guides.stet says that it "lights up" that ground, and style.css gives it
  the color `--glow`.
- Seen: every beak on the stage turns nearly black, and then fades to Day's color. That's in
  Chromium 156. The design and its files aren't affected.

### For the owner to decide

None of these is counted as a bug. I saw each one.

- **Once the notice of a failed save is dismissed, more saves fail in silence.** Fill the storage,
  add an eye, click Dismiss and draw the beak. Nothing warns, then or on leaving, and a reload loses
  both. The notice did come back once a save had worked and another had failed.
- **A sheet that's printed from Chromium comes out at 91%.** That's an A4 sheet on A4, printed to PDF
  with the default margins. With none it's 100%. The ruler would show it, but neither Panel nor its
  sheets say to turn the margins off, and a 400 mm panel would come out at 364.
- **A palm that lands between two strokes of a pen draws.** With Line, it leaves a mark on every
  creature of one kind. README.md does say that a hand is taken for fingers until a pen comes down.
- **Holding an arrow key in a large panel's Width ties up the page.** On Bird & Fish at 2900 × 3000,
  tile size 120, three seconds of ↑ at 30 repeats a second took 20 seconds to work off. The repeats
  were simulated, and a real keyboard's may be thinned.
- **A template's letter can be as near to another edge as to its own.** On 10 of 46 much-pulled
  designs, a letter was up to 0.3 mm nearer to another edge. None was outside its piece.
- **With storage blocked, the page says that it has "no room",** and advises removing designs, though
  there are none.

### What I tried

All of it was on the built site, in Chromium.

- Its imitation of a pen, with a resting hand in the dialogs, the barrel button, and a menu opened by
  the pen. A dialog that opens under a finger or in mid-stroke, and a stroke let go off the stage.
- 46 random designs from all nine starts, in light and dark mode. I compared the previews of the
  poster, the templates, the plan and a sheet with their files, pixel by pixel. The first two
  matched, and the others did on all but 0.4% of their pixels at most.
- Outlines of 4,000 and 20,000 points, which are about as slow as README.md says. With 20,000, a beak
  of some 20 pointer moves took 16 seconds.
- A tab that's frozen, or brought back by the Back button. Another tab that changes the design during
  a stroke or Download all, and two that type at once. A crash just after removing a design.
- 14 sizes of window, most of them phones on their sides. The middle of every control could be
  reached, and the page never scrolled sideways.
- Undo from a name, a color, a dialog and a Russian keyboard. Names in Hebrew, and typed through a
  Japanese input method.

I didn't try a real pen or printer, a screen reader or any other browser.
