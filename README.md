# Magnet Coil Bench Planner

A scale drawing of wire coils around an experiment, which shows how much of the sample sits in an even magnetic field as the coils are moved. It runs in the browser, with no server. It's written in Stet, whose pages are experimental, and it has only been tried in Chromium.

    stet run        # serves it at http://127.0.0.1:8080
    stet test       # needs Node 22.15 or later, and Chromium
    stet prove
    stet release    # writes the site to site/dist

## Using it

1. Under **Sample**, enter the paper's field, the tolerance and the sample's size. Add what's in the way under **Supports**, and the supply's limits under **Power**.
2. Drag a coil sideways to move it, or up and down to resize it. Escape puts it back. The arrow keys move it by 0.1 mm, or by 1 mm with Shift. Its wire and turns are under **Coils**.
3. Or press **Suggest coils**, which respaces your own coils and sizes four classic designs to fit. It may miss a layout that exists, and it doesn't design solenoids.
4. Print or download the **Build sheet**, which has the positions, wire lengths, current and heat.

The solid green outline is the region that stays even with spacing errors, and the dashed one is the region if every coil is placed exactly. Drag the background to pan, and zoom with the buttons, a pinch or Ctrl and the wheel. The plan is kept in the browser, and **Save** and **Open** keep it in a file.

## What it decides

The brief leaves these open.

- **Even** means that a point's field differs from the center's by no more than the tolerance, in strength and direction together. The current is whatever gives the paper's field at the center.
- **Spacing errors** let each coil be off along the axis, by itself and to either side. The worst case adds up the most that each coil could do, so it errs toward failing. It assumes that the current is trimmed after mounting, and the build sheet says by how much.
- **The checked points** are 225 rings through the sample, including its surface. The share that's even is an estimate from their volumes, and is 100% only if they all pass.
- **A layout passes** if it's also clear of everything, within the supply's limits and cool enough. The supply has to manage with every coil misplaced and as hot as is allowed.
- **A suggestion that isn't even enough** is still shown, and says so, if nothing better of its kind was found.
- **The coils** are in series, with their layers stacked squarely. There can be eight pairs or single coils. A coil has to clear the cylinder that would hold a spherical sample.
- **It leaves out** tilted or off-axis coils, iron, the Earth's field, the leads, and whether a coil can be slid into place. Temperatures are rough estimates for a winding's surface.

## The rules, and how they're kept

| Rule | Proved | Only tested |
|-|-|-|
| Every coil has a whole number of turns that fits its winding space. | No winding has too many turns, even one read from a file. Its layers hold exactly its turns, and stay within the channel's width and depth. | The copper's diameters. The enamel's thickness is a typical figure, so check it against your spool. |
| A layout passes only if all the checked points are within tolerance. | It passes exactly when every checked point's worst-case reading is within tolerance, and the other three checks are met. | Where the points are, and the readings themselves. |
| No suggestion exceeds the supply's limits. | A layout can only become a suggestion if its peak current, voltage and power are within the limits. | Working out that current and the resistance. |
| No suggestion puts a coil through another object. | A layout can only become a suggestion if no point inside a coil or its former is in the sample, a support, the bench or another coil, however they're misplaced within the spacing error. | |

The search itself isn't proved. Each layout that it proposes is checked, and that check is what's proved. That the search finds anything is only tested.

The physics is tested and not proved. In the cases tried, the field agrees with a turn-by-turn Biot–Savart sum to 1 part per million for short coils and 20 for a long solenoid, which is why the finest tolerance is 0.01%. The worst case is compared with randomly misplaced builds. The drawing, the charts, the build sheet and the controls have page tests, which read back what's shown.

## The code

In site/src, rules/ has the windings, the clearance, the physics and the verdict, and suggest/ has the search. Neither has any state or views. bench.stet holds the plan and its history, drawing/ draws it, and panels/ edits it and reports on it.

It uses Stet's look, data table, dialog, menus, tabs, toasts, tooltips, shortcuts, icons, file button, undo, gestures and zoom buttons. It leaves these:

- extra/zoomable's frame, since the bench has no edges, and its labels have to keep their size.
- extra/panes, since the drawing keeps its shape and would gain little from a divider.
- extra/sortable, since the order of the coils means nothing.
- widgets/combobox, since a plain select is enough for twelve gauges of wire.
