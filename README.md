# Seven Bridges in Flood
A sandy river runs past seven crossings, drawn in the browser by WebGPU. Every minute and a half a flood comes down it, digs around the bridges' piers, and fills the holes again as it falls. The first seven rise from 3.2 m to 4.8 m, though the third and the fifth are each lower than the one before. Then they go on in any size from 3.5 m to 5 m. Try to keep all seven bridges up.

- **Set piers** by clicking the river, close enough together to carry the deck. Until you move one, the county's masons set them evenly, so you can also just watch.
- **Tip rock** at a pier's upstream nose, or press its label in the cut across the river. That pushes the digging out beside the pier and behind it. You get 72 boulders, and 24 more after each flood. In a flood, tipping rock is the only work that can be done. At low water you can lift it out again.
- **Read the river.** The cut shows the bed dropping toward each footing. As the mud clears, a colored layer shows the deepest that each place has ever been dug.
- Drag or zoom along the valley, pause it, hurry it, or bring the flood early. The ledger counts every grain, and the guide lists the keys. Nothing is saved, so a reload starts over.

```sh
stet run      # builds it, and serves it at http://127.0.0.1:8080
stet prove    # proves the claims
stet test     # runs the tests, some of which need Chromium
```

## The rules that it keeps
These are proved.
- **Every grain is counted.** For sand, stones and boulders alike, what's in the river is what was there at first, plus what came in, less what went out. Every boulder from the quarry is in the yard, in the river, or past the downstream edge.
- **A grain moves only in flow that's strong enough for its size.** In a step of the river, a cell whose flow is too weak for a size loses none of that size. A cell gains some only at the upstream edge, or if the flow in a cell next to it is strong enough. The player's own tipping and lifting of rock are outside this rule.
- **A pier fails only when the bed drops below its footing.** In a step of the river, a pier is lost only if a cell under it or touching it is lower than its footing. An inspection brings down every such pier.
- **The record of the digging lasts.** It's never above the bed, and no step of the river raises it.

The proofs take the flow's strength as it's given. Working that out from the water is only tested, and so is the fact that grains do move and bridges do get inspected. Tests also show that:
- water speeds up through the gaps, and stays stable all through a flood of 4.8 m or 5 m, with the river choked by piers;
- a flood digs at a pier and leaves stones as armor, and the hole then fills;
- a load of rock saves a pier that would have fallen, and deepens the digging behind it;
- the picture shows the water, land, bridges, rock, carts, foam, wrecks, the lasting layer and the cut;
- the tools, the map, the pace buttons and the main keys work, and the ledger's columns add up.

Nothing about the picture is proved. The rain, the flecks on the water and the pebbles in the view from above have only been looked at. It has been run on a software GPU, and not on a real one.

## The code
It's all in site/src.
- model/ is the river. Start with river.stet. The water is floats, by the shallow-water equations, and isn't counted. erosion.stet proposes moves from it, and bed.stet, which is whole numbers, decides which happen. The grid is too coarse for the whirl at a pier's foot, so pull.stet adds that by a formula, which is tuned for play and not for engineering.
- world.stet is all that the page can do to the river or ask of it, and runs as Wasm.
- draw/ has the shaders. There are no images or meshes.
- ui/ has the page's views and its loop.

The page uses Stet's look, icons, tabs, dialogs, toasts, tooltips, shortcuts, data tables and gestures. Of extra/zoomable it uses only the buttons, since that zooms a finished picture and this one is drawn afresh at each scale. It leaves extra/panes, since the panel's height is set by the cut and there's nothing to resize.
