# The Hill Remembers

Fresh snow covers a hill, and some 2,500 children come to it in a day, each with their own amount of nerve. They pick runs by the rides that they've watched, the wait and the climb. Runners polish the snow and boots roughen it. Sleds lean toward polish and walkers keep off it, so grooves and stairways form where nobody drew them. By dusk, about four minutes in, the slope is a shining braid whose makers have gone home. A little snow falls each night, and the next day's children find the old grooves under it.

A coat shows its wearer's nerve, from blue for careful to red for bold. A start's flag is red while someone is in the way.

| Key | Tool | |
|-|-|-|
| 1 | Look | Pick a child to follow, and see how scary each run looks to them. Drag to look around. |
| 2 | Bump | Click for a small bump, or hold for a big one. Sleds jump, swerve or spill, and those who see it think again. |
| 3 | Flurry | Send a cloud to bury the tracks. |
| 4 | Cocoa | Move the stand, and watch new paths wear in. Cocoa makes a child braver, and they stay longer. |
| 5, 6, 7 | | Pause, play, or hurry at five times the speed. |

Scroll or pinch to zoom. With the focus on the picture, the arrows, + and - move the view, and Enter uses the tool in the middle of it.

    stet run     # serves it at http://127.0.0.1:8080, for a browser that has WebGPU
    stet prove   # proves the claims
    stet test    # runs the tests, of which those that look at the picture take a few minutes

## The rules, and what's proved

**A child never chooses a run that they believe is beyond their nerve** (mind.stet). It's proved that:
- At every moment, a child's chosen run looks no scarier to them than their nerve allows. So one who sees a bad ride on it backs out.
- When they choose, they take the most appealing run that they dare, and they take none only if they dare none.
- A spill or a bad scare lowers their nerve, and any other ride raises it, within 0 to 100.

How scary a ride looks, who sees it, and how fun, the wait and the climb add up to appeal are only tested.

**A child waits while the start is visibly blocked** (crowd.stet). It's proved that:
- A push-off succeeds exactly when the child is at the head of the line for their chosen run, and nobody is in the way. The ride is on that run, and they believe that it's within their nerve.
- Arriving, moving and watching never begin a ride.

What counts as in the way or as the head of the line, that lines are served in order, and that the flags agree, are only tested.

**Snow is pushed or packed in whole units without disappearing** (snow.stet). It's proved that:
- The units on the hill always add up to those that have fallen, and no cell has fewer than none.
- A push takes from one cell just what it gives to another, and packing keeps a cell's units.
- Children and the shovel neither add nor remove any snow, and no tick lowers the total.
- Polishing raises a cell's polish up to a limit, and roughening lowers it. That sleds do the one and boots the other is only tested.

**Every sled stays with exactly one child** (crowd.stet). It's proved that each child on the hill has the sled that they brought, that no two have the same one, and that those on the hill and those who have gone home add up to all who came. A sled has no place of its own, so even a spill can't leave one behind. That it's drawn on its child's rope is only tested.

**A bump that the viewer has built can be seen, and no other snow looks like one** (snow.stet, draw/mounds.stet). A bump stands as a mound of clean snow with an outline, a lit side and a shadow, on any surface and at any hour. It takes no polish or steps in the picture, though sleds still feel them. A pine or the stand fades while there's a bump behind it. Each cell counts the snow that was heaped there, and mounds are drawn from that count alone. A drift from flurries looks level however deep it is, though sleds feel its banks. It's proved that:
- A new hill has no heaped snow, and no tick changes the total of it.
- Each unit that's shoveled onto a cell counts as heaped there.
- Building a bump neither adds snow to the hill nor takes any away.

That the heaped snow stays where sleds feel the bump, and all of how it looks, are only tested. bumps.tests measures mounds in the picture on grooves, stairways, bare snow and a drift, from morning to the next dawn, and looks for false ones on an untouched hill. The outline has only been looked at. Children are drawn over a mound, so a thick crowd can cover part of one.

Nothing is proved about motion, routes or the picture. Tests play whole days, and check that grooves and stairways form and stay apart, that bold and careful children end up on different runs, and that everyone gets home even if the viewer meddles. Others open the page on a GPU, and look for the children, sleds, tracks, grooves, paths, flags, scenery and each tool's work where a second copy of the world says that they should be. Spray, lanterns and the night sky have only been looked at. Those tests run on a software GPU, so the frame rate on a real one hasn't been measured.

Children don't collide with each other. Riders steer around the stand and the lone pines, but nothing guarantees that they miss.

## The code

It's all in site/src.
- **The world** needs no GPU. Start with world.stet, then habits.stet for what a child does, ride.stet for the sleds and route.stet for how stairways arise.
- **The picture** is in draw/, and starts at picture.stet. There are no images, since each shape is cut out of a quad by its shader.
- **The page** is app.stet, with controls.stet, panels.stet and card.stet.

The page uses Stet's look, icons, tooltips, shortcuts and gestures, and extra/zoomable's rules and buttons. It leaves out the `Zoomable` view, which enlarges markup, because the canvas has to be redrawn sharp at each zoom and a drag has to be free for the tools.
