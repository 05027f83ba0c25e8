# Reviews

## 2027-01-09, at 03054e9
I found nothing wrong with the river, its counts, the five seconds, the tries or the saves. The bugs are in what the page shows, and mostly on phones.

### What I tried
- **The river, natively:** 60 floods left alone, two games of 25 floods with random orders, and 14 floods each with all the rock heaped at the upstream edge, The Narrows and the downstream edge. Nothing panicked. I read the figures of one game of each kind, and there the water stayed sound and each row's losses matched its inspection.
- **The served page, in real time:** a load landed 5.02 s after its click, the ledger added up, and going back, reloading and trying again gave the same row.
- **In a test's tab:** loads that outlast a flood, through a reload, a flood brought at once, going back and another reload. Loads while the tab is hidden, the guide is open or the GPU is lost, and at "Start over". Shortcuts under open dialogs, 120 random steps, two tabs, and pictures from 320 to 1280 wide.
- No real phone or GPU was used.

### Bugs, worst first
For 1 to 4, call `tab.add_touch_screen()` before the page loads. It makes the text and buttons larger, as on a phone, and none of the project's tests does so. Sizes are the page's, so 375 × 553 is a small phone less its browser's bars.

1. **On a short phone, the controls hide the river and each other.** Leave a new game alone until flood 1 has passed and its notice has gone.
   - Right: the river can be seen and tapped, and the flood can be inspected. README.md says that the controls fit a phone, and the ticket says so of the toolbar.
   - Seen at 320 × 568: "Inspect flood 1" lies under "All floods" and can't be tapped. The toolbar ends 41 px off the screen and reads "96 bould", or with a load coming, "60 bould", "12 on the".
   - Seen at 375 × 553: the legend, the flood's two buttons and the toolbar cover y 122 to 300 of a picture that runs from 112 to 309. Only slivers of the river are left to look at or aim at.
2. **"Flood 1 has passed" covers the buttons that inspect it and undo it.** Leave a new game alone until that notice shows.
   - Right: both can be tapped while it shows. That's the ticket's case 8.
   - Seen at 750 × 342: neither can be tapped. At 375 × 553, "Try this flood again" can't be, and the notice hides the three tools too. They're also covered at 360 × 560, 667 × 331 and 802 × 293. The notice has to be dismissed or waited out.
3. **On a phone on its side, the inspection opens with its title out of sight.** Open it after flood 1.
   - Right: "Its title can be read" (case 8), and no notice covers the inspection (README.md).
   - Seen at 802 × 293, 667 × 331 and 568 × 320: it opens scrolled down to "Close", and "Flood 1" isn't shown. At 750 × 342 the title's top is cut off. At 568 × 320 the notice also covers "Close".
4. **The forecast runs under "Bring the flood".** Watch flood 1 at 360 × 640 or 320 × 568.
   - Right: the flood's height can be read.
   - Seen: at 360, the last letter of "Flood 1 is at its crest: 3.2 m" is on the button. At 320, the forecast after that flood reads "Flood 2 in 45 s, to 3", for a flood of 3.6 m.
5. **"Start over" leaves the old game's flood in the picture.** Watch Heron Bend in flood 1, pause just after its pier falls at 15.7 s, and start over.
   - Right: a calm, new river, as at a first visit.
   - Seen: the old flood's white water still lies behind two piers that no longer exist. It was there ten seconds later, with the new game paused. The game itself isn't affected.

### For the owner to decide
Each was seen, and could hurt a player. The first three are as README.md says.
- **One failed read can cost a good save.** I had the browser refuse to read it, once. The page said so and began a new game, running. After 30 s untouched, that game's first flood had replaced the save. Should it stay paused, or ask first?
- **An old tab replaces a newer game without a word.** With one tab two floods in, "Bring the flood" in a forgotten one left the save at flood 1, with an empty ledger.
- **Work done while the river waits isn't saved.** Rock that I tipped after going back was gone at a reload. That's when a player plans longest.
- **A double click on a dialog's button also uses the tool on the river behind it.** On "Start a new game", at 1000 × 660, it set a pier at Heron Bend and so dismissed the masons. Only 1 bridge then stood in flood 1, and not 4. On "Go back", at 1280 × 720, it set one there too, and dismissed them.
- **The river runs on while the GPU is lost,** behind "This page needs WebGPU.", so a flood goes on unseen.
