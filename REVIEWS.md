# Reviews

## 2027-01-09, of commit 676fbe8

I found one bug, and four gaps for the owner to decide. The first gap could hurt as much as the bug. I found nothing wrong with Background.

Unless a case says otherwise, it starts from "Empty bench": 2 mT and 0.5%, an axis 150 mm high, a spacing error of 0.5, a wall of 2, a supply of 3 A, 30 V and 90 W, and still air with a limit of 60 °C. Radii are inner radii.

### What I tried

I used the built page in Chromium.

- I ran 286 searches on generated benches, some with backgrounds, spools and supports. I held 320 of their suggestions against a model of my own, which adds up every turn and scans the sample's surface finely. The currents agreed, and each card agreed with the bench once it was used. None overfilled a channel, exceeded the supply or hit anything, and no new design needed more wire than was listed. My model has no temperatures.
- I typed 23 good and bad backgrounds, and opened old, damaged, doubled and rule-breaking files.
- I left an entry unfinished and clicked elsewhere, canceled a drag, dragged a pair through its center, and changed the background in a second tab while suggestions were open.
- I read the CSV, and the print view of 16 coils.

### Bug: a winding that's far too hot passes if it's entered as one coil on top of another

**Input.** The sample is a cylinder 16 across and 110 long, at 20 mT. The axis is 76 high, and the supply is 5 A, 60 V and 200 W. Two single coils at 0 each have 810 turns of AWG 18 in a channel of 300 × 3.4. Their radii are 12 and 17.4, so the outer one's former lies on the inner winding from end to end.

**The right answer** is that Heat fails, at about 80 °C or more. One coil with the same 1620 turns (radius 12, 300 × 6.7) makes 28.6 W, and the page fails it at 83 °C. The two coils make 7% more heat, and have only 7% more surface that air can reach. No layout should pass with a winding's inside over "Hottest allowed".

**What it did.** It says "Passes", "30.6 W" and "Warms to about 48 °C inside", with no warning.

It can be much further off. Take a cylinder 10 across and 10 long, at 50 mT and 2%, with no wall and no spacing error. The supply is 20 A, 60 V and 1000 W, with water cooling and a limit of 80 °C. A pair at ±13.9, radius 22, with 100 turns of AWG 18 in 11.1 × 11.1, fails at **185 °C**. Enter the same turns as five pairs of 20, in 11.1 × 2.3, at radii of 22, 24.3, 26.6, 28.9 and 31.2. That passes at **39 °C**.

I entered these by hand, and didn't look for it in suggestions.

### For the owner to decide

**1. A long, thin sample can show "Passes" and "100%" with a spot far out of tolerance, even in the page's own suggestions.** SPEC.md only asks about the checked points, and README.md warns of spots between them, but the page doesn't. Should it check more points near a coil's ends, or warn her?

- The sample is a cylinder 5 across and 600 long, at 20 mT, with an axis 40 high and no spacing error. Use the suggested "Solenoid with end coils". It passes at "0.492% at worst", but the field is **1.03%** off at 6.5 mm from each end. To see that on the page, shorten the sample to 587. The shorter sample fails at 1.03%.
- For tubes 2 to 20 across and 100 to 1200 long, 33 of 176 passing "Solenoid with end coils" were out of tolerance somewhere. The worst passed 1% at 0.979%, and was 5.76% off. None of the 117 suggestions that I checked for stouter samples was.
- The sample is a cylinder 5 across and 1200 long, at 2%. A solenoid is wound in three sections: a single coil at 0 and a pair at ±449, each of radius 5, with 400 turns of AWG 18 in 444 × 1.2. It passes at "0.602% at worst", but the field is **46%** off at the joints, at ±224.5.

**2. One key press in an example can cost her own plan.** Change the vapor cell's position to 51, and open the cryostat. Click a coil, press the right arrow once, and open "Empty bench". "Your previous plan" is now the nudged cryostat. Only Undo still has hers, and a reload would end that. This follows the rule that one plan is kept, but nothing warns her. Should more be kept?

**3. A lone coil at 0 is never respaced, even if it's blocked.** In the vapor cell example, set the tolerance to 20%, and replace the pair with a single coil of the same winding and radius at 0, where it hits the post. There's no "Your coils, respaced" card. Start it at 1, and there's one that passes. README.md says that the search may miss a layout.

**4. A former that couldn't be made can pass.** The sample is a cylinder 2 across and 2 long, at 0.01 mT and 20%, and the wall is 5. A pair at ±30 has 100 turns of AWG 18 in 11.1 × 11.1, at a radius of 1. It passes, though its floor would be thicker than its radius. No suggestion that I checked did this.

## 2027-01-09, second review, of commit 811490d

I found two bugs, of which the second is small, and three more gaps for the owner to decide. The code hasn't changed since the review above, so its findings still stand. Cases start from "Empty bench", as they do there, whose sample is a cylinder 25 across and 50 long.

### What I tried

I used the built page in Chromium, and a model of my own that adds up every turn and has README.md's formula for temperatures.

- I opened 1,834 generated layouts, with lopsided, reversed and part-filled coils, and used 517 "Your coils, respaced" cards. Clearance always agreed with my model. So did the current in those that were clear, and the page's worst case and temperature were never below mine. In 5 layouts it said "No field" where spacing errors could only weaken the field to about half.
- I searched 375 benches twice, with one limit loosened the second time, and compared the cards. That found the first bug.
- For 150 layouts, I held the solid outline and the share that's even against my model. None of 45,000 spots was outlined while over 1.25 times the tolerance, and the share was within 5 points.
- I tried Ctrl+Z in a box and in the dialog, a drag that began with an entry unfinished, a drag off the drawing, keys and a second finger during a drag, and Back after another tab had changed the plan. I also tried odd numbers, hand-edited files, a phone's width, and closing the search 15 times in a row. Nothing was lost.
- Eight pairs of 61 million turns each drew in 9 seconds. The slowest search that I timed, with eight large sets, took 13.

### Bug 1: loosening a limit can turn a 2 kg suggestion into one of 150 to 200 kg

**Input.** Set Field to 30 and "Hottest allowed" to 180, and press "Suggest coils".

**The right answer** is a "Solenoid" of about 2.2 kg. With "Hottest allowed" at 120, the page itself suggests 2160 turns of AWG 18 (radius 15.5, 199.8 × 13.4), which is 2,202 g and 32.3 W. Raise the limit to 180, and that coil still passes, using under four fifths of every supply limit and of the allowed temperature. README.md says that this design is "no bigger or hotter than the job needs", and looks for the least copper, turns and heat that pass.

**What it did.** The "Solenoid" card says "Passes", with **3223.1 m of AWG 10**. It's 300 mm across, and the build sheet gives **150,679 g** and 23.2 W. By README.md's own weights, that's about 20 times the cost. README.md warns that the search may miss a layout, but here she's given one to build, and nothing says that it's far from the least.

It also happens at 60 °C, and to every card that passes. Take a cylinder 10 across and 50 long, at 40 mT, with a fan and a supply of 2 A, 30 V and 60 W:

| Tolerance | Solenoid | Solenoid with end coils |
|-|-|-|
| 0.1% | 3.7 kg, 41.3 W | 2.1 kg, 25.7 W |
| 0.2% | **200.9 kg**, 44.3 W | **200.3 kg**, 44.2 W |

Both of the light ones pass at 0.2%, and make less heat too.

I compared 885 passing cards of the three fitted designs with the same card on a looser bench. In 9, the looser one had over three times the copper, and weighed 37 to 201 kg. All 9 were at 15 mT or more, and two were a "Fitted pair". That count leaves out any card that was too heavy both times.

### Bug 2: the scale of "The fields add up" is mislabeled for the weakest fields

**Input.** In the vapor cell example, set Field to 0.0002.

**The right answer** is lines labeled 0, 0.00005, 0.0001, 0.00015 and 0.0002.

**What it did.** They're labeled 0, 0.0001, 0.0001, 0.0002 and 0.0002.

### For the owner to decide

**1. A suggested solenoid is counted as cooled through a bore that air can hardly get through.** README.md says that a coil is taken to be cooled on all four sides, but only warns of coils that cover each other. A suggested solenoid is usually wound as tightly as it can be, with 1 mm of air round the sample. Set Field to 20, and use "Solenoid". Its bore is 27 across and about 200 long, and it passes at "about 51 °C" against 60. If only its outside and ends shed heat, README.md's formula gives **67 °C**. At 15 mT, "Solenoid with end coils" passes at 53 °C, and would be **76 °C**. Those figures are my estimates, and the truth is between the two. Should a narrow bore count as cooling?

**2. Raising the axis leaves the post in midair, and suggestions then go under it.** In the vapor cell example, set the tolerance to 0.05% and the axis height to 200. The post stood on the bench, but now ends 50 mm above it. "Solenoid" says "Passes", with a radius of 152, and runs just under the post's foot. A real post would have to go through it. The drawing shows the gap, but nothing else does, and the page's own advice is to try "a higher axis". Should a post that reached the bench keep doing so, or should she be warned?

**3. Respacing often misses a spacing that passes, once there are two sets.** In the cryostat example, move Pair A to 124 and Pair B to 58.3. "Your coils, respaced" says "Not even enough", at 0.502% against 0.25%, though the same coils pass where the example has them. From 25 random starts each, it missed 9 times for the cryostat, twice for the flow tube, and never for the vapor cell. README.md says that the search may miss a layout, but she might rewind coils that would have done.
