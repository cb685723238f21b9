# Magnet Coil Bench Planner

This page helps you design the coils for an experiment that needs an even magnetic field. You place circular coils along one axis, round your sample and its supports. The page draws them to scale, shows how much of the sample is in an even field, and gives the wire lengths, positions, current and heat. It can also suggest coils. It runs in the browser, with no server.

## An example

Run this in the project's folder, and open http://127.0.0.1:8080.

    stet run

1. A first visit shows a vapor cell between a pair of coils that are a little too far apart. The verdict reads "Doesn't pass", and 61% of the sample is in an even field.
2. Type 52 in **Position**, and press Enter.
3. The verdict now reads "Passes" and 100%. The field is off by "0.341% at worst", the supply has to give "1.365 A at 6.13 V", and the coils make "8.37 W" of heat.
4. The **Build sheet** below gives each coil 168 turns, 107.4 m of AWG 18 and 4.19 W.

If you have used the page before, choose "Vapor cell, with a pair of coils" from **Examples** first. The program is written in Stet, whose pages are experimental. It needs Node 22.15 or later, and it has only been tried in Chromium.

## Planning your own coils

1. Under **Sample**, enter the paper's field, the tolerance, any background that you've measured, and the sample's size. Add what's in the way under **Supports**, the supply's limits under **Power**, and any spools that you want to use under **Wire**.
2. Drag a coil sideways to move it, or up and down to resize it. Escape puts it back. The arrow keys move it by 0.1 mm, or by 1 mm with Shift. Its wire and turns are under **Coils**.
3. Or press **Suggest coils**, and choose one of the cards.
4. Print or download the **Build sheet**, which also says how much of each gauge you need.

The solid green outline is the region that stays even with spacing errors, and the dashed one is the region if every coil is placed exactly. Drag the background to pan, and zoom with the buttons, a pinch or Ctrl and the wheel. When the drawing itself has the focus, the arrow keys pan it, + and - zoom, and 0 shows everything.

## What it decides

SPEC.md is a short brief, and leaves these rules open. **A layout passes** if it's even at every checked point, clear of everything, within the supply's limits and cool enough.

### Evenness

- **A point is even** if its field differs from the center's by no more than the tolerance, in strength and direction together.
- **Spacing errors** let each coil be off along the axis, by itself and to either side. The worst case adds up the most that each coil could do, so it errs toward failing. It assumes that the current is trimmed after mounting, and the build sheet says by how much.
- **The checked points** are 225 rings through the sample. A cylinder has 25 slices from end to end and a sphere has 25 spokes from pole to pole, each with 9 points in equal steps out to the surface.
- **A cylinder gets one more slice under the middle of each coil,** including a pair's twin, if that's between its ends and no slice is already exactly there.
- **A cylinder's side gets more points near a coil's ends,** since a field is least even on the surface. The gap between two slices is halved until each part is at most 0.1 mm, or an eighth of its distance from the end of any winding. That distance is taken along the axis or across it, whichever is more, and a part layer has ends of its own.
- **The share that's even** is an estimate from the volumes of the first 225 points. It's 100% only if every point passes, including the added ones.

### The current and the background

- **The current** is whatever gives the paper's field at the center, together with the background. All the coils are in series.
- **The supply** has to manage with every coil misplaced and as hot as is allowed. The most current that spacing errors could call for is the worst-case current.
- **The background** is the steady field along the axis with the coils off, such as the Earth's, and it's the same everywhere. It's positive if it points the same way as the coils' field at the center, whichever way their current runs. It has to be weaker than Field, whatever its sign. It belongs to the plan, and is 0 in the examples and in older plans.
- **Evenness counts the background,** since the sample feels the whole field. A background against the coils makes their unevenness a larger share of the paper's field, so a layout that only just passed can fail. One along them does the opposite. The verdict, the outlines, the close-up, the search and the total in "The fields add up" all count it. The field lines show the coils alone.

### Coils and supports

- **The bench holds up to eight pairs or single coils.** The two coils of a pair always match.
- **Channels get no margin.** Layers are stacked squarely, and turns fit if they do at the wire's listed outer diameter. A suggested channel is cut to within 0.1 mm of that, so thicker wire could lose a turn from each layer.
- **A spherical sample** takes up the room of the cylinder that would hold it.
- **A post stays on the bench.** When you change Axis height, each "Below" support that reached the bench, or went past it, is made to end exactly on it. Only its Reach outward changes, to 0.1 at least, in the same Undo step. Other supports stay as they are. Opening a plan changes none, so check the posts of an older plan whose axis was raised.

### Heat

- **"Hottest allowed" applies to a winding's inside.** That's hotter than its surface by P · w · d / (8 · k · L · (w² + d²)), where P is the coil's heat, L is the mean length of its turns, and w and d are the width and depth that its wire takes up. k is assumed to be 0.5 W/m·K. The heat is worked out for a room at 20 °C, with the worst-case current, and with all the copper at the inside's temperature.
- **A long bore sheds no heat.** That's the bore of any coil whose channel is at least as wide as its inner diameter. Such a coil is cooled from its outside and its ends, and its heat has to cross its whole depth, so P and d count double in the formula.
- **Coils that lie on or against each other are a stack.** Two do if their formers could come within 5 mm, or within a tenth of the length over which they face each other. Other coils don't warm each other.
- **A coil in a stack has to shed the heat of all the wire over and under it,** as well as its own. For that it has a surface the size of its own outside, the open ends that are within its width, and the stack's bore if that isn't a long one. The heat crosses the whole stack's depth, and the rise that this takes is doubled. No coil counts as cooler than it would be alone.

### Suggestions

- **Your own coils are respaced,** even if they can't be built where they are.
- **Seven new designs are tried.** Four are classic ones, and the others are a fitted pair, a solenoid, and a solenoid with end coils.
- **A fitted pair** is two coils with whatever spacing, radius and channel suit the room and the field. It's tried only if no Helmholtz pair passes.
- **A solenoid** is one coil at 0, with every layer full, and a channel at least as wide as its inner diameter. Its former's bore is at least 2 mm wider than the sample.
- **End coils** are a pair that evens out a solenoid's ends. They sit on its outer half or beyond it, and have the same room in their bore for the sample.
- **Those last three designs look for the least copper, turns and heat that pass.** A turn counts as a gram of copper, and a watt as 100 g. They leave a fifth of each limit to spare if that costs little.
- **A layout that isn't even enough** still gets a card, which says so, if nothing better of its kind was found.
- **Cards that pass come first** once the search has ended, and the designs that were tried and gave nothing are named.

### Spools

- **Spools belong to the plan.** There's at most one for each gauge, with 0.1 to 100,000 m on it, in steps of 0.1. They never change the verdict or the CSV.
- **The need of a gauge** is the build sheet's length for each coil of that gauge, plus 1 m each for leads.
- **If any spool is listed,** the seven designs use only listed gauges, and need no more of each than there is. Exactly enough is enough. Your own coils are respaced whatever the spools, since they may be wound already.
- **If the spools rule out a classic design's usual windings,** a finer search looks for others. A design with two sets of coils may then take each set from a different spool, and so may a solenoid and its end coils.

### Entries and figures

- **Entries are exact.** Lengths are kept to 0.1 mm, the supply's limits to 0.01, and the background to 0.0001 mT. An entry with more decimal places is turned down, so that you can round it to the safe side. Only a coil's position and radius are rounded for you.
- **A figure beside its limit** is rounded up, to three digits. If it meets the limit, it gets as many more as it needs not to read as over it. The verdict's boxes grow to show every figure whole, except during a drag.

### Keeping plans

- **The plan is kept in the browser,** and **Save** and **Open** keep it in a file. A stored plan that can't be read gives way to the first example, with a notice.
- **One previous plan is kept too,** when an example or a file replaces a different plan. An unchanged example is never kept. **Your previous plan** in the **Examples** menu brings it back, even after a reload, and the plan that it replaces is kept in turn.
- **If the browser holds your plan but has no room to keep it as the previous one,** nothing is opened, and a notice says so.

## Known limits

### The verdict

- **A spot between checked points can be missed, even at 100%.** Along a cylinder's side, no spot was over 1.02 times the worst point in the tests. More can be missed in the ripple of single turns, within about two wires' thickness of a winding. So can a spot that's close to a small coil on a sphere, or on a cylinder's flat end, since those get no more points.
- **Temperatures are rough estimates,** and none has been compared with a real coil. A small coil that stands free in another's long bore is still counted as cooled, and so is a face that's against the sample or a support.
- **The rule for stacks errs toward hot,** so enter one winding as one coil. A stack's rise is often one and a half times what it would really be, and can be many times that if it's water-cooled or uneven. But the rule takes formers and gaps to carry heat as a winding does, and a real gap of still air inside a stack can be worse.
- **A coil that you enter can pass with a former wall that's thicker than its radius,** though no such former could be made.
- **The page leaves out** tilted or off-axis coils, iron, any background across the axis, the leads, and whether a coil can be slid into place.

### The search

- **It may miss a layout that exists.** That's likeliest when the room, the supply and the wire are all within a few percent of the least that would do.
- **Respacing can miss a spacing that passes once there are two sets of coils,** and it never moves a lone coil at 0.
- **A card can be far heavier than it has to be when heat is the limit, so compare the cards.** A heavy card gets no warning, but it gives its wire and diameter. For example, take "Empty bench" with a cylinder 10 mm across and 50 long, at 40 mT and 0.2%, with a fan and a supply of 2 A, 30 V and 60 W. The "Solenoid" card has 200.9 kg of copper, though a solenoid of 16.2 kg passes. That one has 7194 turns of AWG 16 in a channel of 301.8 × 45.7 mm, at an inner radius of 8 mm.
- **Most cards are near the lightest.** The search was held against a far longer one on 300 generated benches, at 0.5 to 60 mT. Of 757 cards that passed, 723 were within 10% of the least cost that was found, counting copper, turns and heat as above. The worst of those cost 1.6 times the least, and none of them had over 2.9 times the copper. One card missed where another layout passed.
- **A looser limit doesn't always give a lighter card.** On those benches, 4 of 374 cards more than doubled their copper when one limit was loosened, and one no longer passed. The heaviest of the four went from 2.4 kg to 6.3, and the rest stayed under 1 kg. A higher "Hottest allowed" isn't only looser, since the supply then has to drive hotter copper.
- **It takes a few seconds,** and can take 20 if little passes, or if you have eight pairs along a thin tube.

### The page

- **Changing an example and then opening another replaces "Your previous plan",** however small the change. So **Save** your own plan first.
- **At 0.0002 mT, the scale of "The fields add up" repeats its labels.**
- **The outlines can miss a narrow spot that the dots show,** since they're traced on a grid of their own. If the background is nearly the whole field, the even region can reach the edge of that grid, and its outline stops there.
- **A large winding that touches the sample can take 10 seconds to draw,** with a spacing error of 20 mm.

## What is proved, and what is only tested

What's proved holds for every input, and what's tested holds for the inputs that were tried. The proofs are about calls that return, so they don't rule out a panic or a long wait.

### Every coil has a whole number of turns that fits its winding space

**It's proved** that no winding has too many turns, even one read from a file. Its layers hold exactly its turns, and stay within the channel's width and depth. No square stack of turns that fits is turned down.

**It's only tested** that the copper's diameters are right, and that each of the twelve outer diameters stays as it is, to the micron. The enamel's thickness is a typical figure, so check it against your spool.

### A layout passes only if all the checked points are within tolerance

**These are proved.**
- The coils that are checked, drawn and listed are all of the plan's own, and no others. A pair's twin is its mirror image, with the same radius, winding and direction.
- Splitting a pair changes no coil. Placing a coil puts it just where it was asked for, and changes only its own set.
- The 225 points are where "Evenness" above puts them, for a sample of any size, and they include both rims of a cylinder. A cylinder has a slice under each coil that's between its ends, and a sphere has no added points.
- Every spot along a cylinder's side has a checked point within 0.05 mm, or within a sixteenth of its distance from the nearest end of a winding. Working out where those ends are is only tested.
- A layout passes exactly when every point's worst-case reading is within the tolerance, the added ones included, and Clearance, Supply and Heat are met. The checks are all ticked just when it passes.

**Only tests cover** the readings themselves, how a background changes them, whether the coils make a field at all, that no slice is added twice or without need, and the share of the volume when it's under 100%. To look between the points, the tests scan generated tubes every 0.7 mm, and the cards for two tubes every 0.5 mm.

### The coils and the background together give the paper's field

**It's proved** that the coils are asked for exactly the paper's field less the background, which is always more than 0. The current is that difference divided by their field for one ampere, and the supply and the heat are checked for the same difference.

**It's checked on every change** that a plan's background is weaker than its field, even if the plan is read from a file.

**Only tests cover** the field for one ampere, and that the verdict, the build sheet, the CSV and the cards show the current to four digits, with the voltage and heat that go with it. The current and the evenness are held against a slow model for generated backgrounds, up to the strongest of either sign. It's also only tested that a background of 0 changes no answer.

### No suggestion exceeds the supply's limits

**These are proved.**
- A layout can only become a suggestion if its worst-case current, and the voltage and power that go with it, are within the limits, with the copper at "Hottest allowed".
- Every suggestion is for the experiment that the search was given, with its limits unchanged. Respacing changes nothing but the coils' positions.
- Putting a suggestion into a plan replaces only the coils, and does nothing if the experiment, its background or its spools have changed since.

**Only tests cover** how much spacing errors could weaken the field, and the coils' resistance at 20 °C. Generated suggestions are also held against their limits by a separate model, hot and with each coil at each end of its spacing error.

### No layout passes or is suggested if a winding's inside is too hot

**It's proved** that a layout can only pass, or become a suggestion, if the estimate for every one of its windings is within "Hottest allowed". That's with the worst-case current, and with all the layout's other coils in place.

**Only tests cover** the estimate itself, including which faces are covered. For a lone coil, it's held against a separate model for generated coils of every gauge, with each kind of cooling, and so is each coil of a generated suggestion. A generated winding is never cooler for being cut into as many as 16 coils. Generated stacks of up to three are held against a model that solves for the flow of their heat, and the estimated rise is never under four fifths of that model's. A lone coil's can be nearly that far under.

### No suggestion puts a coil through another object

**It's proved** that a layout can only become a suggestion if no point inside a coil or its former is in the sample, a support, the bench or another coil, however they're misplaced within the spacing error. Nor can a coil pass under a post that stands on the bench. Such a post still does after the axis has moved, and no other support changes.

**Only tests cover** which obstacle is named when a coil is blocked, and that Axis height moves the axis in that way, as one Undo step.

### If you list spools, no new design needs wire that you don't have

**It's proved** that each of the seven designs keeps to the listed spools, as "Spools" above says, and that the check accepts exactly enough.

**Only tests cover** a coil's length of wire, which is held against a separate model for generated coils and suggestions, and the needs and shortfalls that the cards and the build sheet show. It's also only tested that the search finds a winding that the spools allow, and that a gauge can't be listed twice.

### A solenoid is what its card says

**It's proved** that a suggested solenoid, with or without end coils, has the shape and the bore that "Suggestions" above gives. Its end coils are a pair with that much room in their bore, and a fitted pair is one pair.

**It's only tested** that end coils make the field more even, that a design is light and cool, that a looser limit keeps it about as light, and that the cards are in order.

### Opening examples never loses your plan, while you leave them unchanged

**It's proved** that the plan that's being replaced is chosen to be kept, unless it's an unchanged example or the same as the one that's being opened.

**It's only tested** that the page makes this choice each time, stores the plan and brings it back. That's held against a model, for generated edits, examples, files, undos and reloads in two tabs, and is also tried with the browser's storage full.

### The search and the page are only tested

Each layout that the search proposes is checked when it's made, and that check is what's proved. That the search finds anything is only tested, which includes cluttered benches that are built round a known layout.

No proof covers a view or a handler. Page tests check that what's typed reaches the plan, that the verdict is for that plan, and that **Use this layout** leaves the experiment alone. They also read back the example above, the drawing, the charts and the build sheet, and check that a figure reads on the right side of its limit, and shows whole.

### The physics is only tested

It's held against a slow model that adds up every turn by the law of Biot and Savart. Both treat a turn as a thin ring at the center of its wire, so neither knows about a real winding's helix or its slips.

- **The field** agrees with that model to 0.02 parts per million. That's tested on generated coils of every gauge with up to about 1000 turns, right up to their surfaces, and on two of 100,000. The worst case adds an allowance for this error, which is 0.12 ppm for ordinary coils and more if they nearly cancel. These errors, and the outlines' below, are shares of the coils' own field, so a background against them can make them up to twice as large a share of the paper's.
- **The worst case** is never below a misplaced build's in the tests, which include a full bench of 16 coils, and windings of up to half a million turns. A coil close to a point can do its worst partway through its spacing error, so it's tried all along that range. If the error spans more than two turns, their ripple is allowed for in full and not followed. That errs toward failing, and only shows within about two wires' thickness of a winding.
- **The outlines** use that same field in and just round the sample. Further out, during a drag and in a suggestion's picture, they use a quicker one that smooths the turns into sheets, as the field lines and the finer search do. That's good to 1 ppm for short coils and 20 for a long solenoid at a distance, which is why the finest tolerance is 0.01%. It's rougher close to thick wire, and it never decides whether a layout passes.

## The code

    stet test       # runs the tests, some of them in Chromium
    stet prove      # proves the claims
    stet release    # writes the site to site/dist

The code is in site/src, and each file's tests are beside it.

- **rules/** has the windings, the clearance, the physics and the verdict, with no state or views. Start at review.stet. The checked points come from points.stet, which joins those of lattice.stet, slices.stet and side.stet. The heat is in load.stet, cooling.stet and stacks.stet.
- **suggest/** has the search, also with no state or views. Start at offer.stet. search.stet scales the classic designs, tuning.stet respaces coils, and fitting.stet is the finer search that makes the other three designs. They're guided by quick_look.stet, and only suggestion.stet can accept a layout.
- **bench.stet** holds the plan and its history, **drawing/** draws it, and **panels/** edits it and reports on it.
- **The tests share helpers** from pages.tests, rules/fixtures.tests, suggest/benches.tests and suggest/limits.tests. The slow models are rules/model.tests and rules/heat_flow.tests. Keep those, and the spec functions, separate from the code that they check.

The page uses Stet's look, data table, dialog, menus, tabs, toasts, tooltips, shortcuts, icons, file button, undo, gestures and zoom buttons. It doesn't use these parts:

- The frame of extra/zoomable doesn't suit, since the bench has no edges, and its labels have to keep their size.
- extra/panes would gain little, since the drawing keeps its shape.
- extra/sortable isn't needed, since the order of the coils means nothing.
- widgets/combobox isn't needed, since a plain select is enough for twelve gauges of wire.
