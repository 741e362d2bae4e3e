# The Hill Remembers

Fresh snow covers a hill, and some 2,500 children come to it in a day, each with their own amount of nerve. They pick runs by the rides that they've watched, the wait and the climb. Runners polish the snow and boots roughen it. Sleds lean toward polish and walkers keep off it, so grooves and stairways form where nobody drew them. By dusk, about four minutes in, the slope is a shining braid whose makers have gone home. A little snow falls each night, and the next day's children find the old grooves under it.

A coat shows its wearer's nerve, from blue for careful to red for bold. A start's flag is red while someone is in the way, or the cocoa stand is.

| Key | Tool | |
|-|-|-|
| 1 | Look | Pick a child to follow, and see how scary each run looks to them. Drag to look around. |
| 2 | Bump | Click for a small bump, or hold for a big one. Sleds jump, swerve or spill, and those who see it think again. |
| 3 | Flurry | Send a cloud to bury the tracks. A few in one place leave a drift, which throws sleds. |
| 4 | Cocoa | Move the stand, and watch new paths wear in. Cocoa makes a child braver, and they stay longer. Put on a start, it closes that run. |
| 8 | Rake | Hold it on a bump or a drift to rake that away. Two seconds gets rid of a bump, and a click does a fifth as much. |
| 5, 6, 7 | | Pause, play, or hurry at five times the speed. |

Scroll or pinch to zoom. With the focus on the picture, the arrows, + and - move the view and a ring, and Enter uses the tool in the ring. Zoom in for finer steps.

    stet run     # serves it at http://127.0.0.1:8080, for a browser that has WebGPU
    stet prove   # proves the claims
    stet test    # runs the tests, of which those that look at the picture take about half an hour

## Raking

The rake's ring reaches 13 units, and what's in it sinks to the level of untouched snow. Grooves and stairways keep their polish and steps, and level snow is left as it is, ruts and all. The rake works at the same rate whether the hill is paused or hurried.

Raking never leaves a new mound, bank or hollow. A sharp cut at the ring's edge would, so:
- **A bump** that's partly in the ring is left with a side no steeper than any bump's. One that's wholly outside stays, and so does its trench. A trench fills as its bump sinks, even where it's a little outside the ring.
- **A drift** sinks outside the ring too, by as much as it takes to keep its banks from getting steeper. So holding still on its top gets rid of it all, in under 3 seconds for twelve flurries, and a drift that's joined to it loses about the height of the join.
- **No snow is lost.** What a trench doesn't take is scattered evenly over the whole hill, and packed so that it buries nothing. A drift of twelve flurries adds 3 units everywhere, where a night adds 5.

Raked snow with no tracks on it gets its powder back. Grooves that flurries have worn away don't return.

## Keeping a hill

The hill saves itself in the browser: every 5 seconds while it's changing, half a second after a pause or the last use of a tool, and when the tab is hidden. Opening the page goes on from the last save, and no time passes while it's closed. A paused hill opens paused, and any other opens playing. The view, the tool and the followed child begin afresh, as they do after New hill, Open and "Go on here". The thin lines behind sleds are lost, so the grooves look a little darker until they're ridden again. Boot prints are drawn afresh, one to each trodden cell.

| Hill menu | |
|-|-|
| New hill | Begins Day 1 on fresh snow, with a different crowd each time. |
| Download | Gives a file of the hill at that moment, such as `hill-day-3.hill`. |
| Open | Takes such a file, from any browser, and shows it paused. |

New hill and Open ask first, naming the day that would be lost, and the hill stands still until they're answered. Once agreed, the new hill is saved at once.

- **A file is refused,** before any question, if it's damaged, isn't a hill, or holds a hill that the rules don't allow. If the browser's own save is like that, the page says so and begins Day 1.
- **If the browser won't save,** a notice says so until a save succeeds. The hill plays on, Download still works, and the last good save stays.
- **If the browser won't hand over its save,** that may still be a good one. So a fresh hill plays unsaved, until the viewer agrees to replace the save or it turns out that there's no good one.
- **With two tabs,** the one opened last keeps the hill. The other stands still, saves nothing, and offers only Download and "Go on here". That takes up the latest save and stops the other tab in turn. If there's no save to take up, it goes on with the hill that it has.

**A save is 1.1 MB** with 1,250 children on the hill, and 1.2 MB on Day 60. It's on the disk about 45 ms after it begins. A worker writes the bytes, so the page's own thread spends about 8 ms handing the hill over, and 3 ms later on storing the result. A tick takes about 4 ms there. Download and a hidden tab do it all on the page's thread, in about 35 ms. These times are from Chromium on a four-core server with no GPU.

## Limits

- Sleds pass through children. They steer around the lone pines, but nothing stops them there.
- A sled that's in the air goes on through the cocoa stand, as does one that the stand is dropped on.
- The stand doesn't stop children on foot. Most go around it, but some cut through with their sleds in tow, and a line stands inside it if it's put just behind a start.
- A sled that's on a bump or a drift when it's raked away in a pause drops from where it was, and may spill.
- Where trenches overlap, raking one bump fills part of the other's trench, which changes its faint shading.
- Raking bumps that touch, even just two, can leave a strip of trench that's hard to see and makes sleds jump. That's a bug, which is in REVIEWS.md.
- Enter works where the keys last aimed, or at the middle of the view, even while the ring is at the mouse. That bug is in REVIEWS.md too.
- If saving has been failing, "Go on here" goes back to the last good save without asking, so download the hill first.
- If a tab saves in the same instant that another takes over, the other may go on from the save before that one, and then replace it.
- A browser may drop the save that begins as a tab is closed or reloaded, and then the one before it opens. It may also clear a site's storage by itself, so download a hill that matters.

## The rules, and what's proved

A *tick* is one step of the world, a thirtieth of a second. What's proved of "any tick or tool" holds for every method of `World`, including any that's added later, and rules.stet has the claims about the children.

No proof covers the pointer, the keys or the picture. So it's only tested that a press uses the right tool in the right place, and that the page shows the world as it is. Nor does any proof rule out a panic.

**A reopened hill is the very hill that was saved** (hill_file.stet, soundness.stet). A file has all of the world, down to its dice and its routes. A hill is *sound* if its places, speeds, times and counts are ones that could have come about. It's proved that:
- The file of a sound hill reads back as that hill, to the last bit of each number.
- The same goes for the browser's own save. The hill is checked each time, and is made ready to save exactly when it's sound.

The rest is only tested: that a real hill is always sound, that a reopened one goes on as it would have, and that the page saves the right hill at the right time. Tests check every tick of days of meddling, and play a whole day on from each of four saves.

**Whatever is opened keeps the rules** (hill_file.stet). Each file is checked as it's read, and so is the browser's own save. It's proved that in any hill that passes:
- The snow adds up, each child has their own sled, and no two have the same one.
- Nobody has chosen a run that they believe is beyond their nerve, and each rider is on the run that they chose.

That a child who is off the hill is refused, as are other impossible hills and damaged files, is only tested. The checksum finds accidents, and doesn't stop someone from making up a hill that keeps the rules.

**A good save is only replaced by a later one of the same hill,** unless the viewer has agreed (keeper.stet, tab_lock.stet). It's proved that New hill and Open only replace the hill after a question has been answered yes, and the compiler checks that just one function writes the save. Which hill it writes is only tested, with two tabs, a full browser, and one that won't hand over its save. A save that's found to be damaged is replaced without a question.

**A child never chooses a run that they believe is beyond their nerve** (mind.stet). It's proved that:
- At every moment, a child's chosen run looks no scarier to them than their nerve allows. So one who sees a bad ride on it backs out.
- When they choose, they take the most appealing run that they dare, and they take none only if they dare none.
- All the way down, a rider is on the run that they chose.
- A spill or a bad scare lowers their nerve, and any other ride raises it, as does cocoa, within 0 to 100. No tick or tool changes it in any other way.
- No tick or tool changes what a child believes of a run, unless a ride on that run has just ended. Learning from a ride moves that one belief at least a third of the way toward it, apart from rounding, and no further.
- Watching only makes a run look scarier or milder if a ride that was seen on it was at least that scary or mild.

How scary a ride looks, who sees it, that anyone does, and how fun, the wait and the climb add up to appeal are only tested.

**A child waits while the start is visibly blocked** (crowd.stet), by a child or by the cocoa stand. Those who dare another run go there when the stand closes theirs. A bump closes no start, since it's there to be ridden. It's proved that:
- A push-off succeeds exactly when the child is at the head of the line for their chosen run, and neither a child nor the stand is in the way. The ride is on that run, and they believe that it's within their nerve.
- Arriving, moving and watching never begin a ride.
- After any tick or tool, a child who has just begun a ride is on that run's start, and neither the stand nor anyone else is in the way of it.
- Someone who is on a start is in the way of that run, and of no other.
- From 18:30 until morning, no tick leaves a child climbing or in line. That they then get home is only tested.

The distances are only tested: how near a child or the stand has to be to block a start, and where the head of the line is. It's also only tested that children leave a closed run, that the flags agree, that lines are served in order, and that nobody waits at a clear start. The last two are checked at each tick of whole days, with the stand and bumps at the starts.

**A slow line puts children off, as a long one does** (lines.stet, habits.stet). They reckon a second for each child ahead, or as long as the line has now stood still. After 30 seconds in one line, a child who dares another open run leaves for one. Until they've had a ride, they only go back if they dare no other open run. One who dares no other goes on waiting. It's proved that:
- A child who has been in one line for 30 seconds, and dares another run that the stand hasn't closed, leaves it in the next tick. They set out for such a run, unless it's time to go home.
- A child who stays in line keeps their run, and the time that gives them their place.

That they get to the other run without turning back, that the rest go on waiting, and that a slow line stays short, are only tested.

**The cocoa stand is solid to sleds** (cocoa_stand.stet). Its floor is 10 units wide and 6 deep. A rider who can't steer clear spills against it and bounces off, and that counts as any spill does. It's proved that:
- A child who is riding or tumbling never moves onto that floor from outside, unless they're in the air both before and after. The viewer can still drop the stand on them.

The floor's size, that a hit is a spill, that others see it, and that no sled cuts a corner between ticks, are only tested.

**Snow is pushed or packed in whole units without disappearing** (snow.stet). It's proved that:
- The units on the hill always add up to those that have fallen, and no cell has fewer than none.
- A push takes from one cell just what it gives to another, and packing keeps a cell's units.
- Children, the shovel and the rake neither add nor remove any snow, and no tick or tool lowers the total.
- Polishing raises a cell's polish up to a limit, and roughening lowers it.
- A child who is riding never takes polish off a cell or adds boot prints, and any other child never does the opposite. The weather adds neither, and takes no snow from any cell.
- A sliding sled piles snow no more than 6 units above the place that it takes it from.

It's only tested that sleds and boots do leave their marks, in the right places, and that banks stay low from day to day. Tests watch the banks on a whole hill for a week, and on single runs for a month.

**Every sled stays with exactly one child** (crowd.stet). It's proved that each child on the hill has the sled that they brought, that no two have the same one, and that those on the hill and those who have gone home add up to all who came. No tick or tool changes a child's sled, or takes away a child who wasn't on their way home. A sled has no place of its own, so even a spill can't leave one behind. That it's drawn on its child's rope is only tested.

**A bump that the viewer has built can be seen, and no other snow looks like one** (snow.stet, draw/mounds.stet). A bump stands as a mound of clean snow with an outline, a lit side and a shadow, on any surface and at any hour. It takes no polish or steps in the picture, though sleds still feel them. A pine or the stand fades while there's a bump behind it. Each cell counts the snow that was heaped there, and mounds are drawn from that count alone. It's proved that:
- A new hill has no heaped snow, and only the shovel and the rake change the total of it. The rake adds none to any cell.
- Each unit that's shoveled onto a cell counts as heaped there, so the shovel raises no cell by more than it counts.
- No cell counts more heaped snow than it has. A push carries no more of it than the snow that it moves, and the weather carries none.
- Any tick or tool that changes the snow raises the revision, which is what tells the picture to draw it afresh.
- Building a bump neither adds snow to the hill nor takes any away.

That a mound is drawn where sleds feel the bump is only tested, and for crowded bumps it's only nearly so. A mound's shape ignores the shovel's trench, which can reach the ground, so its edge may really lie below the untouched snow. Tests take pairs of nearby cells that differ by over 15 heaped units, and ask that in 95% of them the one that's drawn higher also feels higher. They try a ringed bump, piles of bumps and a day of meddling. Others wear bumps down with thousands of rides, and check that each cell's snow rises with its count.

All of how a bump looks is only tested. bumps.tests measures mounds in the picture on grooves, stairways, bare snow and a drift, from morning to the next dawn, and looks for false ones on an untouched hill. The outline is measured only by day, on bare snow and on a drift. Children are drawn over a mound, so a thick crowd can cover part of one.

**A drift can be seen** (draw/drifts.stet). It's a broad, soft swell, lighter on the bank that faces the light and darker on the other, and plainer the deeper it is. One flurry's is faint, and that of three is plain. It has no outline, casts no shadow, and takes grooves and steps. It's shaded from the slope of all the snow that isn't heaped, so the shovel's trench shows faintly too. So does the snow that sleds shift, after two or three weeks of days.

This is only tested. swells.tests looks in the picture for both banks by day, dusk and night, and for something to see at places where drifts throw sleds. The lack of an outline and a shadow is measured only by day. On the CPU, tests try drifts of many depths, places and directions, and find none on a hill that's untouched for a week.

**Raking gets rid of a bump or a drift, and keeps the tracks and the bumps outside the ring** (rake.stet, relief.stet). It's proved that:
- It changes no cell's polish or boot prints, and adds no powder to a cell that has either.
- Each cell outside the ring keeps all of its heaped snow, which is what a mound is drawn from.
- It moves no child.

No proof says where the rest of the snow ends up, inside the ring or outside it, and a drift does sink outside. So it's only tested that the rake does its job, at the right rate, and leaves no new mound, bank or hollow. Bumps that touch can leave some trench, as Limits says. That level snow is left alone is tested up to Day 4, and by Day 60 the rake fills some deep ruts. rake.tests tries new and worn bumps, piles of them and drifts, raked wholly or in part, and counts the spills afterward. raking.tests looks at the picture. That a hill from before the rake opens and goes on as it did is only tested, by its file's checksum then and a day later. Nothing new is saved.

**The grooves look like shining ice at every hour** (draw/ground.stet). They're blue by day, gold at dusk and blue again at night. In between, the color changes gently over the whole hill, by way of a pale sea green. They're never gray, blotchy or hot pink. This is only tested, in the picture at every ten minutes from 11:00 to 19:00, and on the CPU at every minute.

**Later children inherit the grooves and stairways** (world.tests). This is only tested. The slope leads any crowd much the same way, so the test takes two hills and looks just where their tracks differ. Newcomers at dusk spend over 3 times as long on their own hill's grooves as where the other's would be, and the next morning's children over 1.35 times. For stairways it's over twice, both times. On hills that are given new snow overnight, it's under 1.2, taking 24 mornings together. These figures are for one pair of hills, and vary with the pair.

It's proved that a ride never ends in the air. Apart from that and the stand, nothing is proved about motion or routes. Tests play whole days, and check that grooves and stairways form and stay apart, that bold and careful children end up on different runs, and that everyone gets home even if the viewer meddles. Others open the page on a GPU, and look for the children, sleds, tracks, grooves, paths, flags, spray, lanterns, moon, stars, scenery and each tool's work where a second copy of the world says that they should be. The moon and stars are looked for at dusk, and the rest of the night, with its falling flakes, is tested by running the picture's code on the CPU. The picture tests run on a software GPU, so the frame rate on a real one hasn't been measured.

## The code

It's all in site/src.
- **The world** needs no GPU. Start with world.stet, then habits.stet for what a child does, ride.stet for the sleds and route.stet for how stairways arise. The tools that move snow are shovel.stet and rake.stet.
- **The picture** is in draw/, and starts at picture.stet. There are no images, since each shape is cut out of a quad by its shader.
- **The page** is app.stet, with controls.stet, panels.stet, card.stet and hill_menu.stet.
- **Saving** is in keeper.stet. The world's types are saved types, so run `stet accept` after changing one, and commit saved/.

The page uses Stet's look, icons, tooltips, shortcuts, menus, dialog, toasts and gestures, and extra/zoomable's rules and buttons. It leaves out the `Zoomable` view, which enlarges markup, because the canvas has to be redrawn sharp at each zoom and a drag has to be free for the tools. It leaves out uploads, since nothing is sent, and its `FileButton` would go when the menu closes. The two notices that last as long as their cause aren't toasts, since a toast can be dismissed.
