# Reviews

## 2027-01-09, at 03054e9
I found nothing wrong with the river, its counts, the five seconds, the tries or the saves. The bugs are in what the page shows, and mostly on phones.

### What I tried
- **The river, natively:** 60 floods left alone, two games of 25 floods with random orders, and 14 floods each with all the rock heaped at the upstream edge, The Narrows and the downstream edge. Nothing panicked. I read the figures of one game of each kind, and there the water stayed sound and each row's losses matched its inspection.
- **The served page, in real time:** a load landed 5.02 s after its click, the ledger added up, and going back, reloading and trying again gave the same row.
- **In a test's tab:** loads that outlast a flood, through a reload, a flood brought at once, going back and another reload. Loads while the tab is hidden, the guide is open or the GPU is lost, and at "Start over". Shortcuts under open dialogs, 120 random steps, two tabs, and pictures from 320 to 1280 wide.
- No real phone or GPU was used.

### Bugs, worst first
For 1 to 4, call `tab.add_touch_screen()` before the page loads. It makes the text and buttons larger, as on a phone, and none of the project's tests does so. Sizes are the page's, so 375 × 553 is a small phone less its browser's bars.

1. **On a short phone, the controls hide the river and each other.** Leave a new game alone until flood 1 has passed and its notice has gone.
   - Right: the river can be seen and tapped, and the flood can be inspected. README.md says that the controls fit a phone, and the ticket says so of the toolbar.
   - Seen at 320 × 568: "Inspect flood 1" lies under "All floods" and can't be tapped. The toolbar ends 41 px off the screen and reads "96 bould", or with a load coming, "60 bould", "12 on the".
   - Seen at 375 × 553: the legend, the flood's two buttons and the toolbar cover y 122 to 300 of a picture that runs from 112 to 309. Only slivers of the river are left to look at or aim at.
2. **"Flood 1 has passed" covers the buttons that inspect it and undo it.** Leave a new game alone until that notice shows.
   - Right: both can be tapped while it shows. That's the ticket's case 8.
   - Seen at 750 × 342: neither can be tapped. At 375 × 553, "Try this flood again" can't be, and the notice hides the three tools too. They're also covered at 360 × 560, 667 × 331 and 802 × 293. The notice has to be dismissed or waited out.
3. **On a phone on its side, the inspection opens with its title out of sight.** Open it after flood 1.
   - Right: "Its title can be read" (case 8), and no notice covers the inspection (README.md).
   - Seen at 802 × 293, 667 × 331 and 568 × 320: it opens scrolled down to "Close", and "Flood 1" isn't shown. At 750 × 342 the title's top is cut off. At 568 × 320 the notice also covers "Close".
4. **The forecast runs under "Bring the flood".** Watch flood 1 at 360 × 640 or 320 × 568.
   - Right: the flood's height can be read.
   - Seen: at 360, the last letter of "Flood 1 is at its crest: 3.2 m" is on the button. At 320, the forecast after that flood reads "Flood 2 in 45 s, to 3", for a flood of 3.6 m.
5. **"Start over" leaves the old game's flood in the picture.** Watch Heron Bend in flood 1, pause just after its pier falls at 15.7 s, and start over.
   - Right: a calm, new river, as at a first visit.
   - Seen: the old flood's white water still lies behind two piers that no longer exist. It was there ten seconds later, with the new game paused. The game itself isn't affected.

### For the owner to decide
Each was seen, and could hurt a player. The first three are as README.md says.
- **One failed read can cost a good save.** I had the browser refuse to read it, once. The page said so and began a new game, running. After 30 s untouched, that game's first flood had replaced the save. Should it stay paused, or ask first?
- **An old tab replaces a newer game without a word.** With one tab two floods in, "Bring the flood" in a forgotten one left the save at flood 1, with an empty ledger.
- **Work done while the river waits isn't saved.** Rock that I tipped after going back was gone at a reload. That's when a player plans longest.
- **A double click on a dialog's button also uses the tool on the river behind it.** On "Start a new game", at 1000 × 660, it set a pier at Heron Bend and so dismissed the masons. Only 1 bridge then stood in flood 1, and not 4. On "Go back", at 1280 × 720, it set one there too, and dismissed them.
- **The river runs on while the GPU is lost,** behind "This page needs WebGPU.", so a flood goes on unseen.

## 2027-01-09, a second look, at 5a1ecf8
I found nothing wrong with the river, its counts or the saves either. These bugs are in the controls and the cut, and most show on a laptop or a tablet too. The first review's bugs aren't repeated, and none has been mended yet.

### What I tried
- **The served page in Chromium, with mouse, key and touch events:** seven floods, and then the seventh again in the release build, from the other build's save. It gave the same result, and the ledger added up.
- **Input:** held keys, Caps Lock, shortcuts once the focused button has gone, two mouse buttons at once, a pinch, a two-finger tap, a canceled touch, and a click outside a dialog.
- **Layout:** 18 window sizes from 360 to 1920 wide, with and without touch, and some of them with a bridge full of piers, a closed bridge or a long ledger.
- **Memory:** going back 40 times and starting over 20 times left Wasm's memory and the count of GPU textures as they were.
- **Natively:** 60 floods, in which each notice's closest call agreed with its inspection, but for one tie at 1 cm. Through 40, the bed at the bridges didn't silt up or wear away.
- No real phone or GPU was used.

### Bugs, worst first
Sizes are the page's.

1. **A pier's label can tip rock at the next pier.** At 834 × 1100, set piers at Willow Island every 8 m, from 8 m to 64 m. Press the middle of the second label, straight under its pier.
   - Right: the rock goes to that pier (README.md, "press its label").
   - Seen: all 12 boulders went to the third pier. The labels overlap, and the middle of each but the last belongs to the next. It's the same with a mouse at 844 × 900. In a flood, such a load can't be called off. They overlap at 1280 × 720 too, though there each one's middle is its own.
2. **"Space piers evenly" dismisses the masons even when it changes no pier.** In a new game, press it at Miller's Ford, which is already even. Then leave the game alone.
   - Right: the masons go on. README.md says that they work "until you set or remove one", and their tooltip says "until you set one yourself".
   - Seen: the same three piers stayed, the masons' switch went off with no notice, and the other six bridges were never built. "1 of 7 bridges stood", and not 4.
3. **The cut draws buried rock on top of the bed.** Order a load at Crooked Mile 38 m about 10 s into flood 1, as in the ticket's case 2. Just before flood 2, tip a fresh one at 18 m, and compare them.
   - Right: the cut shows the first load under the sand that refilled its hole. Buried rock "shelters nothing" (README.md), and the view from above does draw it smaller and fainter.
   - Seen: both lie on top of the sand, and look alike. In case 2, 8 of the 12 boulders are wholly buried by then.
4. **On a phone on its side, the masons' switch is off the screen while a bridge has a gap.** With touch at 844 × 340, choose Heron Bend after flood 1.
   - Right: the controls fit, and the masons can be hired when a bridge needs them.
   - Seen: "Closed: a gap is too long to span" pushes the switch wholly below the page, which doesn't scroll. A gap does the same at 750 × 342 and 932 × 380. At 844 × 340, "Zoom in" also covers the last 25 px of "Try this flood again".
5. **The ledger opens scrolled past its count of the grains.** Open it in a new game with touch at 390 × 664, or after seven floods at 1366 × 657.
   - Right: it opens at its title, as the guide does.
   - Seen: it opens at "Close". On the phone the title is 262 px above the screen, and after seven floods no grain is in sight. On the laptop, the title, the columns' headings and the sand's row are hidden, and the scroll bar cuts off the edge of "Tries".
6. **In a wide window, the picture and the cut part ways at the end bridges.** Begin a new game at 1366 × 657.
   - Right: zooming in on a bridge, or dragging toward it, keeps it in the picture and in the cut.
   - Seen: "Zoom in", pressed twice, leaves Miller's Ford out of the picture, while the cut still shows it. One notch of the wheel over that bridge, or a drag toward it, changes the cut to Heron Bend. A drag toward Long Sands changes it to Crooked Mile.

### For the owner to decide
Each was seen, and could hurt a player.
- **A tap that just misses a label removes its pier.** On a phone, a label is 17 px high until it has a result, and the game begins with the Pier tool in hand. A tap 12 px above one took the pier away, closed the bridge and dismissed the masons, without asking.
- **The space bar builds, and doesn't pause.** After a click on the river, with the Pier tool in hand, pressing it twice set a pier and dismissed the masons. Neither the guide nor README.md gives that key.
- **Holding P turns the pause on and off at each repeat,** so the river may be running when it's let go.
- **The river runs behind the ledger,** though it waits for the guide and the inspection. I left the ledger open after flood 1, and flood 2 began behind it, which ended the chance to try flood 1 again.
