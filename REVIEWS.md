# Reviews

## 2027-01-09, of commit 676fbe8

I found one bug, and four gaps for the owner to decide. The first gap could hurt as much as the bug. I found nothing wrong with Background.

Unless a case says otherwise, it starts from "Empty bench": 2 mT and 0.5%, an axis 150 mm high, a spacing error of 0.5, a wall of 2, a supply of 3 A, 30 V and 90 W, and still air with a limit of 60 °C. Radii are inner radii.

### What I tried

I used the built page in Chromium.

- I ran 286 searches on generated benches, some with backgrounds, spools and supports. I held 320 of their suggestions against a model of my own, which adds up every turn and scans the sample's surface finely. The currents agreed, and each card agreed with the bench once it was used. None overfilled a channel, exceeded the supply or hit anything, and no new design needed more wire than was listed. My model has no temperatures.
- I typed 23 good and bad backgrounds, and opened old, damaged, doubled and rule-breaking files.
- I left an entry unfinished and clicked elsewhere, canceled a drag, dragged a pair through its center, and changed the background in a second tab while suggestions were open.
- I read the CSV, and the print view of 16 coils.

### Bug: a winding that's far too hot passes if it's entered as one coil on top of another

**Input.** The sample is a cylinder 16 across and 110 long, at 20 mT. The axis is 76 high, and the supply is 5 A, 60 V and 200 W. Two single coils at 0 each have 810 turns of AWG 18 in a channel of 300 × 3.4. Their radii are 12 and 17.4, so the outer one's former lies on the inner winding from end to end.

**The right answer** is that Heat fails, at about 80 °C or more. One coil with the same 1620 turns (radius 12, 300 × 6.7) makes 28.6 W, and the page fails it at 83 °C. The two coils make 7% more heat, and have only 7% more surface that air can reach. No layout should pass with a winding's inside over "Hottest allowed".

**What it did.** It says "Passes", "30.6 W" and "Warms to about 48 °C inside", with no warning.

It can be much further off. Take a cylinder 10 across and 10 long, at 50 mT and 2%, with no wall and no spacing error. The supply is 20 A, 60 V and 1000 W, with water cooling and a limit of 80 °C. A pair at ±13.9, radius 22, with 100 turns of AWG 18 in 11.1 × 11.1, fails at **185 °C**. Enter the same turns as five pairs of 20, in 11.1 × 2.3, at radii of 22, 24.3, 26.6, 28.9 and 31.2. That passes at **39 °C**.

I entered these by hand, and didn't look for it in suggestions.

### For the owner to decide

**1. A long, thin sample can show "Passes" and "100%" with a spot far out of tolerance, even in the page's own suggestions.** SPEC.md only asks about the checked points, and README.md warns of spots between them, but the page doesn't. Should it check more points near a coil's ends, or warn her?

- The sample is a cylinder 5 across and 600 long, at 20 mT, with an axis 40 high and no spacing error. Use the suggested "Solenoid with end coils". It passes at "0.492% at worst", but the field is **1.03%** off at 6.5 mm from each end. To see that on the page, shorten the sample to 587. The shorter sample fails at 1.03%.
- For tubes 2 to 20 across and 100 to 1200 long, 33 of 176 passing "Solenoid with end coils" were out of tolerance somewhere. The worst passed 1% at 0.979%, and was 5.76% off. None of the 117 suggestions that I checked for stouter samples was.
- The sample is a cylinder 5 across and 1200 long, at 2%. A solenoid is wound in three sections: a single coil at 0 and a pair at ±449, each of radius 5, with 400 turns of AWG 18 in 444 × 1.2. It passes at "0.602% at worst", but the field is **46%** off at the joints, at ±224.5.

**2. One key press in an example can cost her own plan.** Change the vapor cell's position to 51, and open the cryostat. Click a coil, press the right arrow once, and open "Empty bench". "Your previous plan" is now the nudged cryostat. Only Undo still has hers, and a reload would end that. This follows the rule that one plan is kept, but nothing warns her. Should more be kept?

**3. A lone coil at 0 is never respaced, even if it's blocked.** In the vapor cell example, set the tolerance to 20%, and replace the pair with a single coil of the same winding and radius at 0, where it hits the post. There's no "Your coils, respaced" card. Start it at 1, and there's one that passes. README.md says that the search may miss a layout.

**4. A former that couldn't be made can pass.** The sample is a cylinder 2 across and 2 long, at 0.01 mT and 20%, and the wall is 5. A pair at ±30 has 100 turns of AWG 18 in 11.1 × 11.1, at a radius of 1. It passes, though its floor would be thicker than its radius. No suggestion that I checked did this.
