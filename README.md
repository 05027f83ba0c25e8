# Seven Bridges in Flood
This is a game about why bridges fall. A flood can dig the sand from around a pier and fill the hole again as it drops, so that nobody sees how near the pier came to falling. You have seven crossings on a sandy river, and a small supply of rock to guard their piers. Every load that you tip sends the digging somewhere else. Try to keep all seven bridges up through seven floods.

## Play a first flood
Run `stet run`, and open http://127.0.0.1:8080 in a browser that has WebGPU. If you've played before, first press "Start over" in the ledger.

1. Leave the game alone. The county's masons build the bridges, and flood 1 comes after 30 seconds. When it has passed, 48 seconds later, its notice says "4 of 7 bridges stood."
2. Before the next flood comes, press "Try this flood again" and then "Go back". The river now waits for you.
3. Press 2 on the map at the top, which is Heron Bend. The *cut* at the bottom shows that bridge from the side, with a label on each pier. Press the label that says "Fell", which is the pier at 34 m. That tips 12 boulders at its upstream nose.
4. Do the same at 3, The Narrows (20 m), and at 6, Crooked Mile (38 m). You have 36 boulders left.
5. Press the pause button to unpause. This time the notice is "Flood 1 has passed. All seven bridges stood! Unseen, the river dug to within 50 cm of a footing at Willow Island."

The ledger's row for that flood now has 7 bridges, no pier lost and 2 tries, and the quarry has brought you up to 60 boulders. The colored *layer* on the river shows the deepest that each place has been dug. "How to play" lists the keys.

## What is proved
The river moves on in steps, 60 to its second, and the player gives orders between them. `stet prove` proves these rules of every step and order, for any state of the river. In a step the flow does its work first, and then any loads that are due land. Where a rule speaks of the bed after a step, it means before those land. Going back restores an earlier state whole, so what it has undone no longer counts.

- **Every grain is counted.** For sand, stones and boulders alike, what's in the river is what was there at first, plus what came in, less what went out. Sand and stones come in only at the upstream edge, and grains go out only at the downstream one. Every boulder from the quarry is in the yard, on its way, in the river, or past the downstream edge, and none is promised to two loads. The yard starts with 72, and gains 24 as each flood passes. The page is handed these same counts.
- **A grain moves only in flow that's strong enough for its size.** A cell whose flow is too weak for a size never ends a step with fewer of that size. A cell ends one with more only if the flow is strong enough in a cell next to it, or at the upstream edge, in that cell itself. The player's own rock is outside this rule as it's tipped, lands or is lifted.
- **Dry ground and still water lose nothing.** The river takes no grain from a cell that has under 15 cm of water, or that's under a pier. Nor does it take any in still water, except in the whirl of a pier or a boulder while water is moving elsewhere.
- **A pier fails just when the bed drops below its footing,** in a cell under it or touching it. A step leaves no such pier standing, takes no other away, and tells the page of each fall once. If lifting rock undermines a pier, it falls at the next step, and no order, load or drifting sand can save it by filling the hole first.
- **Every pier that falls is counted once.** Each flood gets one row of the ledger as it passes, which counts every fall since the row before it, at low water too. A pier that the player removes isn't lost.
- **Rock that's ordered in a flood never lands before its five seconds are up.** In a flood, no order changes the bed. A load that's accepted has 12 boulders, or all that aren't spoken for, and can't land until its 300th step. No order hurries it, changes it or calls it off, and until then the river flows as if it weren't coming. It then adds no more rock than it holds, all within 5.2 m of its aim.
- **Fresh rock is bare.** When a cell gains boulders, no sand counts as lying over any of its rock.
- **The record of the digging is true, and lasts.** It begins at the first bed, and after each step or order it's exactly the lower of what it was and where the bed is now.
- **The masons only build, and are never at a loss.** They never move a pier or spend rock, and they build only at low water, while they're hired. Whenever their wait is over and a bridge is closed, they set a pier, wherever the player's stand.
- **An order does only what it says,** and nothing at all if it's refused.
  - It moves no sand or stones. It tips at most 12 boulders, and tips or lifts them only within 5.2 m of its aim. Only lifting can change the record, by baring a lower bed.
  - It sets or removes only the pier that it names, or when spacing them evenly, those of that bridge. At low water a pier is set wherever there's room, and piers never crowd each other or an abutment. In a flood no pier can be touched, and no rock lifted.
  - Only asking for a flood changes the weather, and that can't restart one or count one as past.
  - Only hiring or dismissing the masons, or an order about piers, changes whether they work.
- **Trying again leaves no trace in the river.** Going back is possible just at low water, after a flood. It restores the river, the masons, the loads on their way and the count of falls to the last moment before that flood last began. The flood begins again at the next step, and asking for it meanwhile changes nothing. Given the same orders, the game then goes on as one that never went back, and whose flood began at that same moment.
- **The inspection is true of every pier, and lists each once.** It has one line for each pier that stood as the flood began. The line says "Fell" just if the pier fell in that try, and otherwise gives the least that it had to spare after any step, to the nearest centimeter and at least 1. No order, reload or going back changes it.
- **A reopened game goes on just as the saved one would have,** on the same build of the page. A save reads back as the same river, masons, loads, ledger, tries and moment to go back to. Nothing that it leaves out can change what a later step or order does to those, or what the page is told. The count of grains is checked whenever a save is read, so no game opens in which they don't add up.
- **No flood's forecast crest is over 5 m.** The water itself can heap up higher, as it does in front of a pier. This is proved for the river's own (IEEE) arithmetic. The shaders work out the same height for the picture, and a GPU isn't promised to agree.

The proofs stop in these places.
- **They say what may happen, and seldom that it does.** They would hold of a river that moved no grain, and refused all rock.
- **They take the code's word** for the flow's strength (apart from dry and still cells), the strength that each size needs, a cell's height, how deeply rock is buried, whether there's room for a pier, whether a bridge is open, and whether there's a flood.
- **They count each cell's grains, and don't follow one.** So they wouldn't notice a grain leaving a weak cell if another took its place in the same step.
- **They don't rule out a crash.** Indexes and sums that aren't proved safe are checked as it runs.
- **They say nothing of the page.** That leaves out which order a click or a key gives, all that's shown, when the river steps, when a save is stored, and which of the ledger's rows are kept.

## What is only tested
Everything else is only tested, by `stet test`. That takes about a quarter of an hour, and needs Chromium.

- **The river.** The bed makes just the moves that a plain count does, at every edge and corner, and rounding favors no size or direction. The flow's strength is its speed in open water, and is greater at a pier's nose and behind rock. Water speeds up through the gaps, and stays stable through a 5 m flood in a river that's choked by piers. Floods pass on time, dig at a pier, leave stones as armor and fill the hole. Three whole games are pinned in every cell by checksums.
- **Piers.** A bridge is open just when no span is too long. The masons open all seven before the first flood, from each of the 132 places for a first pier, and close a gap with the fewest piers.
- **Rock.** It's tipped and lifted when it's asked for, in just the cells that the tool's circle encloses. A load saves a pier that would have fallen, and deepens the digging behind it. In a flood it lands whole, on time and in its turn, however it was ordered.
- **The ledger and the inspection.** A game that's left alone has the right row for each of ten floods, and the right score. Each line of the inspection agrees with its pier's gauge, read at every step. The order of the lines, the try before's results and the labels are tested too.
- **Tries.** A flood that's tried again is the same flood however it's begun. Rock changes its row, its inspection and "Change" as it should, with or without reloads.
- **Saves.** A game that's reloaded ends the same in every cell as one that isn't, and saves in each of the three older layouts still open. A damaged save, a full disk, two tabs and "Start over" do what Saving says.
- **The pictures.** They show the water, land, bridges, rock, rings, carts, foam and wrecks. The labels, the cut and the layer give a hole's true depth, in the legend's colors. The cut never has more rock on top than shelters the bed.
- **The controls and notices.** The tools do the same by keys as by a click, and nothing on a right click or a canceled press. Double presses, zooming, dragging and the notices do what the rules below say. A test's wheel only turns over the picture's middle, so elsewhere it's tested on the camera alone.
- **Windows.** In 26 windows, from 320 × 454 and 568 × 320 up, with and without touch, half the picture is clear, and no control or figure of the main page is cut off or covered. From 320 to 1920 pixels wide, each label is whole and in line with its pier. On phones with no touch screen, no notice covers the layer's switch or the inspection, and the keys reach all of its lines.

Some things aren't tested at all. The rain, the flecks on the water and the pebbles in the view from above have only been looked at. No test makes the browser refuse to read or clear a save, each of which gives a notice. The game has been run on a software GPU, and not on a real one or a real phone.

## The other rules
### Floods and time
- A flood comes about every minute and a half. The first seven rise from 3.2 m to 4.8 m, though the third and the fifth are each lower than the one before. The score is announced after each try of the seventh, and then they go on in any size from 3.5 m to 5 m.
- You can pause the river, hurry it, or bring the flood early. It's held while the guide or the inspection is open, and while "Try this flood again" asks. It runs behind the ledger and while the GPU is lost, but not while its tab is hidden.
- A pier's whirl counts as flow. So in a flood, the sand just behind a pier is dug where the water is drawn almost still, and the pull there can be enough for stones.

### Piers
- The Pier tool sets a pier, or removes one without asking, from above or in the cut. A bridge is open when its piers are close enough together to carry the deck. Piers are free, and a bridge survives the loss of a spare one.
- A footing is sunk below the bed as it is that day.
- The masons set even piers until you set or remove one, or press "Space piers evenly", even if that moves none. If you hire them again, they use those of their even places that have room, and then close each gap that's too long with the fewest piers.

### Rock
- The Rock tool tips a load, and so does a pier's label. That pushes the digging out beside the pier and behind it. At low water it's tipped at once, and the Lift tool takes it back to the yard. Each tool's circle shows its reach.
- Rock that the sand has buried shelters nothing. The river may carry boulders off, but in ordinary play the flow over them isn't strong enough for long enough.
- In a flood, a load's five seconds go by the river's time, so they stop and hurry with it. The load lands where it was aimed, just as if it were tipped then, even if the pier has fallen or the flood has passed.
- Any number can be on their way, and those that are due together land in the order that they were given. An order is refused at once, for the same reasons as at low water.
- The toolbar gives the boulders that can still be ordered, and then any that are on the way. A ring marks each load's place, and its bright part runs out with the time. Where rings overlap, the next to land is on top.

### Reading the river
- The cut shows the bed dropping toward each footing. Bare rock is dark there, and lies on top of the bed. Buried rock is pale, and lies under its sand. Rock sinks from the one into the other as the sand comes, and none is left on top once it has lost half its shelter.
- The layer shows the record of the digging as the mud clears. It goes by the top of the rock, so digging under a load shows in full only once that's lifted.
- From above, the layer has three views. **All floods** is what the cut always shows, and what a reload or a new game goes back to. **Latest flood** is the deepest that each place was in the inspected flood alone, and is offered once there is one. **Change** shows where that went at least 20 cm deeper than the try before, or 20 cm less. It's offered while there's a try before, and then gives way to "Latest flood".
- "Inspect flood" is about the last flood to pass. The fallen come first, and then the closest calls. Ties, as shown, go upstream first and then north first. Choosing a line goes to its bridge.
- After a further try, a line also has the try before's result, if a pier stood in that place. A pier that was undermined at low water, and had no step in which to fall before the flood, is listed as "Fell".
- At low water, a pier's label gives its result too, unless the pier was set since.
- Every bridge that loses a pier is named in a notice, and falls that come during one notice share the next.

### Trying a flood again
- "Try this flood again" asks first. Going back also undoes the quarry's delivery and the flood's row of the ledger. The last try counts, and its row says how many there were.
- The river then waits, while you do any low-water work, until you unpause, hurry or bring the flood. The inspection, the labels, "Latest flood" and "Change" still show the try that you left. Going back again meanwhile undoes that work, and isn't another try.
- The notices of that flood go too: its falls, its passing, and the score if it was the seventh. Any other stays for its time.

### Saving
- The game is saved in the browser as each flood begins, as each has passed, and when you go back. **Whatever you did after the last save is lost** at a reload.
- The page opens at the last save, paused, and says so. A reload isn't a try. The save doesn't have the carts, the foam, the wrecks or where you were looking.
- A save in the oldest layout opens with one try in each row. It has nothing to inspect or try again until a flood has both begun and passed.
- A save that can't be read, or whose grains don't add up, gives a new game and a notice. It stays there until the new game's first flood replaces it.
- If saving fails, play goes on, and you're told once until the next reload. Each later save is still tried.
- With two tabs, each plays its own game, and the later save wins.
- "Start over" asks first, and canceling changes nothing. Confirming also clears the save, and the notices of a flood's passing and the score.

### The controls
- Without a mouse, tab to the river. The arrows aim the tool, faster with Shift. Enter or the space bar uses it, once for each press, and + and − zoom. The guide's shortcuts repeat while they're held.
- Zooming in keeps the chosen bridge in the picture and in the cut, by the buttons, or with the wheel or a pinch over it. Over open water, those two keep it for as long as it's in the picture. A drag chooses the bridge nearest the picture's middle, and at either end of the valley, the bridge at that end.
- A double click or tap does what a single one does, on anything that closes a dialog or a notice, or opens a dialog. The second press is dropped if it comes within 0.7 s, and within 10 pixels for a mouse or 40 for a finger.
- On a phone, at least half the picture is clear. The layer's switch, scale and views fold away behind the button at the picture's top left. If the phone is upright and 544 pixels high or less, so do "Space piers evenly" and the masons' switch, and the map lies over the picture.
- Labels never overlap. Where a bridge's piers are close, its labels keep just their figures. If they're closer still, every other one goes above its pier, and each points at its own.

## Known flaws
- In a small window, the ledger and the inspection can open scrolled past their titles.
- "Start over" while paused leaves the old flood's foam.
- After the keys have moved the camera, the chosen crossing's tab doesn't bring it back.
- If the camera glides under a still mouse, the tool's circle stays on the old place.
- In a very low cut, a label can hide buried rock.
- A touch window over 960 pixels wide and about 300 high isn't half clear.
- On some exact half centimeters, a flood's notice gives 1 cm less than its inspection.

## The code
It's all in site/src, apart from site/style.css, which has a table of the layout that each window gets.

| Where | What's there |
|-|-|
| model/ | The river, starting from river.stet. The water is floats, by the shallow-water equations, and isn't counted. erosion.stet proposes moves from it, and bed.stet, which is whole numbers, decides which happen. rules.stet says how the bed and the piers may change. |
| state.stet | The river, the masons (county.stet), the logbook and the loads (haulage.stet), at one moment. |
| world.stet | All that the page can do to the river or ask of it. It runs as Wasm. |
| world/ | Its parts. obeying.stet carries out orders, and tries.stet begins a try. promises.stet has the claims of a step and an order, under the headings of "What is proved", and comparisons.stet has those that compare two games. |
| brink.stet, inspection.stet | The moment that a try goes back to, and what each try did. |
| saves.stet | A game as bytes, which ui/keeper.stet stores. saved/, at the project's top, records their layout, so run `stet accept` after changing a type that's in a save. |
| survey.stet, soundings.stet, texels.stet | What the page is handed for its figures, for the cut, and for the view from above. |
| draw/ | The shaders, with the cut's in draw/cut/. There are no images or meshes. |
| ui/ | The page's views. game.stet has its loop, and easel.stet has each frame drawn. |
| testing/ | The helpers and saved games that the page's tests share. Tests are beside the file that they test, and app.tests plays the example above. |

### Why it's built this way
The page uses Stet's look, icons, tabs, dialogs, toasts, tooltips, shortcuts, data tables and gestures. These are the parts that it leaves, and its other odd choices.

| Choice | Reason |
|-|-|
| No gestures.key | The arrow keys move the aim by cells, and not the picture. |
| No gestures.Taps | That judges a tap on one element once it's over. ui/echoes.stet has to stop a second press as it begins, wherever it falls. |
| No extra/zoomable | That zooms a finished picture, and this one is drawn afresh at each scale. One of its buttons is always called "Show all", which the widest view here can't do. |
| No Popover for a phone's folded controls | A tap on the river to close it would also use the tool. |
| No extra/panes | The panel's height is set by the cut, and there's nothing to resize. |
| A flood's notices have blank buttons, which are hidden | The toasts widget can withdraw only a notice that has a button. |
| The save is a file, and not a `storage.slot` | It's 2.6 MB, since it holds the river twice, and a slot would write that as JSON while the page waits. Turning it into bytes was timed by hand at 2 to 10 ms. |
| model/pull.stet adds a pier's whirl by a formula | The grid is too coarse for it. The formula is tuned for play, and not for engineering. |
