# Seven Bridges in Flood
A sandy river runs past seven crossings, drawn in the browser by WebGPU. Every minute and a half a flood comes down it, digs around the bridges' piers, and fills the holes again as it falls. The first seven rise from 3.2 m to 4.8 m, though the third and the fifth are each lower than the one before. Then they go on in any size from 3.5 m to 5 m. Try to keep all seven bridges up.

- **Set piers** by clicking the river, close enough together to carry the deck. Until you set or remove one, or space them evenly, the county's masons set them evenly, so you can also just watch. If you hire them again, they use those of their even places that have room, and then close each gap that's too long with the fewest piers. A footing is sunk below the bed as it is that day.
- **Tip rock** at a pier's upstream nose, or press its label in the cut across the river. That pushes the digging out beside the pier and behind it. You get 72 boulders, and 24 more after each flood. In a flood, ordering rock is the only work that can be done, and it takes five seconds to come. At low water it's tipped at once, and you can lift it out again. Both tools reach 5.2 m, which their circle shows. Rock that the sand has buried shelters nothing. Tipping more on top makes all of that cell's rock count as bare.
- **Read the river.** The cut shows the bed dropping toward each footing. Bare rock is dark there, and lies on top of the bed. Buried rock is pale, and lies under its sand. Rock sinks from the one into the other as the sand comes, and none is left on top once it has lost half its shelter. As the mud clears, a colored layer shows the deepest that each place has ever been dug.
- **Inspect a flood, and try it again,** to see how near each pier came to falling, and where your rock sent the digging.
- Drag or zoom along the valley, pause it, hurry it, or bring the flood early. The ledger counts every grain, and the guide lists the keys.
- **Without a mouse,** tab to the river. The arrows aim the tool, faster with Shift, Enter or the space bar uses it, and + and − zoom. I inspects, T tries again, and V changes the layer's view.

```sh
stet run      # builds it, and serves it at http://127.0.0.1:8080
stet prove    # proves the claims
stet test     # runs the tests, some of which need Chromium
```

## The controls
- **A double click or tap does what a single one does,** on anything that closes a dialog or a notice, or opens a dialog. The second press is dropped if it comes within 0.7 s, and within 10 pixels for a mouse or 40 for a finger.
- **Zooming in keeps the chosen bridge** in the picture and in the cut, by the buttons, or with the wheel or a pinch over it. Over open water, those two keep it for as long as it's in the picture. A drag chooses the bridge nearest the picture's middle, and at either end of the valley, the bridge at that end.
- **On a phone, at least half the picture is clear,** upright or on its side. The layer's switch, scale and views fold away behind the button at the picture's top left. If the phone is upright and 544 pixels high or less, so do "Space piers evenly" and the masons' switch, and the map lies over the picture.
- **Labels never overlap.** Where a bridge's piers are close, its labels keep just their figures. If they're closer still, every other one goes above its pier, and each points at its own.
- The river runs behind the ledger, and while the GPU is lost.
- The space bar uses the tool, as Enter does, once for each press. A held shortcut repeats.
- The Pier tool removes a pier in the cut without asking.
- "Space piers evenly" dismisses the masons, even if it moves no pier.

## Rock in a flood
- A load that's ordered in a flood lands five seconds later by the river's time, which is 300 steps. So it stops coming while the river is paused or held, and comes sooner in a hurry. Until then it shelters nothing.
- It lands where it was aimed, just as if it were tipped after that step, even if the pier has fallen or the flood has passed. A pier that's undermined in that very step still falls.
- Any number can be on their way, and none can be called off. Those that are due together land in the order that they were given.
- Its size is settled when it's ordered, at 12 boulders or all that are left. Those are then spoken for, so no other load can have them, even at low water. An order is refused at once, for the same reasons as at low water.
- The toolbar gives the boulders that can still be ordered, and then any that are on the way. From above, a ring marks each load's place, and its bright part runs out with the time. Where rings overlap, the next to land is on top.
- A load can outlast its flood, so it's saved with the game. Going back undoes the loads that were ordered since, and puts back any that were on their way as that flood began.

## Inspecting a flood
- "Inspect flood" lists every pier that stood as the last flood to pass began. Each has either "Fell", or the least that it had to spare at any moment, to the nearest centimeter and at least 1. After a further try, it also has the try before's result, if a pier stood in that place.
- The fallen come first, and then the closest calls. Ties, as shown, go upstream first and then north first. Choosing a line goes to its bridge.
- A pier that was undermined at low water, and had no step in which to fall before the flood, is listed as "Fell".
- At low water, a pier's label gives its result too, unless the pier was set since.
- The river doesn't run while the inspection is open, so reading it can't cost you the chance to try again.
- From above, the layer has three views. **All floods** is the default, and is what the cut always shows. **Latest flood** is the deepest that each place was in the inspected flood alone, and is offered once there is one. **Change** shows where that went at least 20 cm deeper than the try before, or 20 cm less. It's offered while there's a try before, and then gives way to "Latest flood". A reload or a new game goes back to "All floods".

## Trying a flood again
- From when a flood has passed until the next begins, "Try this flood again" asks first, and the river doesn't run while it asks. It goes back to the last moment of low water before that flood last began. All that came later is undone, with the quarry's delivery and the flood's row of the ledger.
- The river then waits, while you do any low-water work. The inspection, the labels and the two new views still show the try that you left. Going back again meanwhile undoes that work, and isn't another try.
- Unpausing, "Hurry" and "Bring the flood" all begin the same flood, at once.
- The notices of that flood go too: its falls, its passing, and the score if it was the seventh. Any other stays for its time. Those of its passing and the score also go at "Start over".
- The last try counts. Its row says how many there were, and the score is announced after each try of the seventh flood.

## Saving
- The game is saved in the browser as each flood begins, as each has passed, and when you go back to try one again. **Whatever you did after the last save is lost** at a reload.
- The page opens at the last save, paused, and says so. That has the bed, the lasting layer, the water, the piers, the rock, the yard, any loads on their way, the masons, the weather, the whole ledger, the inspection, what the layer's views show and the chance to try again. A reload isn't a try. It doesn't have the carts, the foam, the wrecks or where you were looking.
- A game that was saved before there were tries opens with one in each row. It has nothing to inspect or try again until a flood has both begun and passed.
- A save that can't be read, or whose grains don't add up, gives a new game and a notice. It stays there until the new game's first flood replaces it.
- If saving fails, play goes on, and you're told once until the next reload. Each later save is still tried.
- With two tabs, each plays its own game, and the later save wins.
- "Start over", in the ledger, asks first. Cancel changes nothing, and confirming also clears the save.

## Rules that SPEC.md doesn't give
- **A pier's whirl counts as flow.** So in a flood, the sand just behind a pier is dug where the water is drawn almost still, and the pull there can be enough for stones.
- **Piers are free,** and a bridge survives the loss of a spare one.
- **The record goes by the top of the rock,** so digging under a load shows in full only once that's lifted.
- **Boulders seldom move.** The river may carry them off, but in ordinary play the flow over them isn't strong enough for long enough.

## The rules that it keeps
The river moves on in steps, 60 to its second, and the player gives orders between them. These rules are proved of every step and order (`world.step` and `world.obey`), for any state of the river. In a step the flow does its work first, and then any loads that are due land. Where a rule speaks of the bed after a step, it means before those land. Trying a flood again puts back an earlier state whole, so what it has undone no longer counts.
- **Every grain is counted.** For sand, stones and boulders alike, what's in the river is what was there at first, plus what came in, less what went out. Sand and stones come in only at the upstream edge, and grains go out only at the downstream one. Every boulder from the quarry is in the yard, on its way, in the river, or past the downstream edge, and none is promised to two loads. The yard starts with 72, and gains 24 as each flood passes. The page is handed these same counts.
- **A grain moves only in flow that's strong enough for its size.** A cell whose flow is too weak for a size never ends a step with fewer of that size. A cell ends one with more only if the flow is strong enough in a cell next to it, or at the upstream edge, in that cell itself. The player's own rock is outside this rule as it's tipped, lands or is lifted.
- **Dry ground and still water lose nothing.** The river takes no grain from a cell that has under 15 cm of water, or that's under a pier. Nor does it take any in still water, except in the whirl of a pier or a boulder while water is moving elsewhere.
- **A pier fails just when the bed drops below its footing,** in a cell under it or touching it. A step leaves no such pier standing, takes no other away, and tells the page of each fall once. If lifting rock undermines a pier, it falls at the next step, and no order, load or drifting sand can save it by filling the hole first.
- **Every pier that falls is counted once.** Each flood gets one row of the ledger as it passes, which counts every fall since the row before it, at low water too. A pier that the player removes isn't lost. The row's other figures, such as the bridges that stood, are only tested, and so is the score.
- **Rock that's ordered in a flood never lands before its five seconds are up.** In a flood, no order changes the bed. A load that's accepted has 12 boulders, or all that aren't spoken for, and can't land until its 300th step. No order hurries it, changes it or calls it off, and until then the river flows as if it weren't coming. It then adds no more rock than it holds, all within 5.2 m of its aim. That it does land whole, in its turn, and settles like rock that's tipped, is only tested.
- **Fresh rock is bare.** When a cell gains boulders, no sand counts as lying over them.
- **The record of the digging is true, and lasts.** It begins at the first bed, and after each step or order it's exactly the lower of what it was and where the bed is now.
- **The masons only build, and are never at a loss.** They never move a pier or spend rock, and they build only at low water, while they're hired. Whenever their wait is over and a bridge is closed, they set a pier, wherever the player's stand. That the wait does end, and where the pier goes, are only tested.
- **An order does only what it says,** and nothing at all if it's refused.
  - It moves no sand or stones. It tips at most 12 boulders, and tips or lifts them only within 5.2 m of its aim. Only lifting can change the record, by baring a lower bed.
  - It sets or removes only the pier that it names, or when spacing them evenly, those of that bridge. At low water a pier is set wherever there's room, and piers never crowd each other or an abutment. In a flood no pier can be touched.
  - Only asking for a flood changes the weather, and that can't restart one or count one as past.
  - Only hiring or dismissing the masons, or an order about piers, changes whether they work.
- **Trying again leaves no trace in the river.** Going back is possible just at low water, after a flood. It restores the river, the masons, the loads on their way and the count of falls to the last moment before that flood last began. The flood begins again at the next step, and asking for it meanwhile changes nothing. Given the same orders, the game then goes on as one that never went back, and whose flood began at that same moment.
- **The inspection is true of every pier, and lists each once.** It has one line for each pier that stood as the flood began. The line says "Fell" just if the pier fell in that try, and otherwise gives the least that it had to spare after any step, to the nearest centimeter and at least 1. No order, reload or going back changes it. The order of the lines, the try before's results, the labels, the count of tries, and the "Latest flood" and "Change" views are only tested.
- **A reopened game goes on just as the saved one would have,** on the same build of the page. A save reads back as the same river, masons, loads, ledger, tries and moment to go back to. Nothing that it leaves out can change what a later step or order does to those, or what the page is told. The count of grains is checked whenever a save is read, so no game opens in which they don't add up.
- **No flood's forecast crest is over 5 m.** The water itself can heap up higher, as it does in front of a pier. This is proved for the river's own (IEEE) arithmetic. The shaders work out the same height for the picture, and a GPU isn't promised to agree.

The proofs stop in these places.
- **The page is only tested.** That covers which order a click or a key gives, and all that's shown. It also covers taking 60 steps to the second, and none while the river is paused or waits, storing a save at the right moment, and keeping and dropping the ledger's rows.
- **They say what may happen, and seldom that it does.** They would hold of a river that moved no grain, and refused all rock. That grains do move, that floods pass on time, and that rock is ordered, tipped and lifted when it's asked for, is only tested.
- **They take the code's word** for the flow's strength (apart from dry and still cells), the strength that each size needs, a cell's height, how deeply rock is buried, whether there's room for a pier, whether a bridge is open, and whether there's a flood. Those are only tested.
- **They count each cell's grains, and don't follow one.** So they wouldn't notice a grain leaving a weak cell if another took its place in the same step. A test checks the moves themselves.
- **They don't rule out a crash.** Indexes and sums that aren't proved safe are checked as it runs.

Tests also show that:
- the bed makes just the moves that a plain count does, at every edge and corner;
- rounding to whole grains favors no size and no direction;
- the flow's strength is its speed in open water, and is greater at a pier's nose and behind rock;
- a bridge is open just when no span is too long for its deck;
- the masons open all seven before the first flood, from each of the 132 places for a first pier, and close a gap with the fewest piers;
- the Rock and Lift tools' circle encloses just the cells that they work on;
- the cut never has more rock on top of the bed than shelters it, and draws buried rock under its sand, with the layer on or off;
- in windows from 320 to 1920 pixels wide, each label is whole, in line with its pier and clear of the others;
- the labels, the cut and the lasting layer are given a hole's true depth, and the layer's colors mean the depths that its legend gives;
- water speeds up through the gaps, and stays stable all through a flood of 4.8 m or 5 m, with the river choked by piers;
- a flood digs at a pier and leaves stones as armor, and the hole then fills;
- a load of rock saves a pier that would have fallen, and deepens the digging behind it, as it does in the open river;
- the picture shows the water, land, bridges, rock, carts, foam, wrecks, the lasting layer and the cut;
- every bridge that loses a pier is named in a notice, and falls that come during one notice share the next;
- two quick presses, by mouse or by finger, do just what one does on each dialog's buttons, outside a dialog and on a notice;
- the buttons and a pinch zoom in on each bridge without losing it, and a drag reaches both ends' bridges, however wide the picture is (a test's wheel only turns over the picture's middle, so elsewhere it's tested on the camera alone);
- the tools do the same by keys as by a click, and nothing on a right click or a canceled press;
- a game that's left alone has the right row for each of seven floods, and the right score after the last;
- a game that's left alone is the same in every cell as before there were tries, through three floods, and a save from then still opens;
- a game whose rock is all tipped at low water is the same in every cell as before loads took time, through two floods, and a save from then still opens;
- loads that are ordered in a flood leave every cell as that version did when they were tipped five seconds later, and are refused in just the places that they are at low water;
- a load comes by the river's time, whether it's ordered by a click, a label or a key, and the toolbar, its ring and its splash show that;
- a flood's notices go when it's undone, and no others do;
- a flood that's tried again is the same flood however it's begun, and rock changes its row, its inspection and "Change" as it should, with or without reloads;
- each line of the inspection agrees with its pier's gauge, read at every step, and a pier that was set since has no result on its label;
- the layer's two new views are drawn in their legends' colors, and "Change" begins at 20 cm either way;
- in 22 windows, from 320 × 454 and 568 × 320 up, with and without a touch screen, half the picture is clear, and no control or figure of the main page is cut off or covered by another;
- at several phone sizes, but with no touch screen, no notice covers the layer's switch, a flood's notices don't cover its inspection, and the keys reach every line of the inspection;
- a game that's reloaded after a flood, and again during the next, ends the same in every cell as one that isn't;
- a damaged save, a full disk, two tabs and "Start over" do what Saving says;
- the tools, the map, the pace buttons and the main keys work, and the ledger's columns add up.

Nothing about the picture is proved. The rain, the flecks on the water and the pebbles in the view from above have only been looked at. It has been run on a software GPU, and not on a real one. No test makes the browser refuse to read or clear a save, each of which gives a notice. A save is 2.6 MB, since it holds the river twice. Turning one into bytes was timed by hand at 2 to 10 ms.

## Known flaws
- In a small window, the ledger and the inspection can open scrolled past their titles.
- "Start over" while paused leaves the old flood's foam.
- After the keys have moved the camera, the chosen crossing's tab doesn't bring it back.
- If the camera glides under a still mouse, the tool's circle stays on the old place.
- In a very low cut, a label can hide buried rock.
- A touch window over 960 pixels wide and about 300 high isn't half clear.
- On some exact half centimeters, a flood's notice gives 1 cm less than its inspection.

## The code
It's all in site/src.
- model/ is the river. Start with river.stet. The water is floats, by the shallow-water equations, and isn't counted. erosion.stet proposes moves from it, and bed.stet, which is whole numbers, decides which happen. rules.stet states the rules that are proved. The grid is too coarse for the whirl at a pier's foot, so pull.stet adds that by a formula, which is tuned for play and not for engineering.
- world.stet is all that the page can do to the river or ask of it, and runs as Wasm.
- haulage.stet has the loads that are on their way.
- brink.stet is the moment that a try goes back to, and inspection.stet keeps what each try did.
- saves.stet turns a game into bytes and back, and ui/keeper.stet stores those. saved/, at the project's top, records their layout, so run `stet accept` after changing a type that's in a save.
- draw/ has the shaders. There are no images or meshes.
- ui/ has the page's views and its loop, and ui/echoes.stet drops the second half of a double click.

The page uses Stet's look, icons, tabs, dialogs, toasts, tooltips, shortcuts, data tables and gestures. Its arrow keys don't go through gestures.key, since they move the aim by cells and not the picture. It leaves gestures.Taps, since that judges a tap on one element once it's over, and a second press has to be stopped as it begins, wherever it falls. It leaves extra/zoomable, since that zooms a finished picture and this one is drawn afresh at each scale, and its buttons, since one is always called "Show all", which the widest view here can't do. It leaves the menus' Popover for a phone's folded controls, since a tap on the river to close that would also use the tool. It leaves extra/panes, since the panel's height is set by the cut and there's nothing to resize. The toasts widget can withdraw only a notice that has a button, so a flood's notices have blank ones, which the style sheet hides. The page keeps its save as a file, and not in a `storage.slot`, since that would write megabytes of JSON while the page waits.
