# Reviews

## 2027-01-08, at b284270

I drove the built page in Chromium, and compared it with an exact solver written from README.md's rules. They agreed on the ratios, engine braking, failed suspects and their order in 1,142 random jobs with flags, on the speeds in 280 more, and on which clutches, brakes and one-ways are loaded in about 2,800 gears. Wear was tried only by hand, and the test to try next was only read. Each of 401 jobs with 24 links, 4 directions and 16 complaints opened within 2 seconds, and no wires overlapped in 1,045 tangles.

I also tried odd names and tooth counts, half-typed fields, double clicks, an empty drawing, the same file twice, saved text that was cut off, doubled or damaged, a full storage and two tabs. I found no wrong ratio or suspect, and no job that was lost without warning. A tab that's left open from before weak spots doesn't drop the flags: it says that it couldn't save.

### Bug: a loaded shaft is drawn with no load, from end to end

**Input.**

- **A shared load.** On a fresh 4-speed, add a drum. Set the Reaction shaft's From to Drum 1, draw a shaft from Drum 1 to the Front ring, and set the Low roller's From to Drum 1. Show Manual 1st.
- **The whole load.** On a fresh 6-speed, add a drum. Set the Shared carrier's To to Drum 1, and draw a shaft from Drum 1 to the Small carrier. Mark 1st as Slips, and show 1st.

**The right answer.** The Reaction shaft is drawn as loaded, since it's the Low-reverse brake's only way to the Front ring, and that brake shares the load with the roller. TICKET.md asks for the rule that such parts are all drawn as loaded "back whole". The Shared carrier is drawn as loaded too, since all that Brake D holds goes through it.

**What the page did.** Each of those shafts is gray along its whole length, which the legend calls "No load", and the load seems to go around it. On the 6-speed, the Shared carrier's card says beside that picture, "Its failure would lose 1st". With two drums added to the 4-speed, the same happened to the Sun shell in 2nd, 4th and Reverse. The examples are right as they come.

README.md says that wires which run together are colored by the sum of their torques, so this was known. It's listed as a bug because the owner asked for no exception, and it shows on ordinary drawings.

### For the owner to decide

- **Undo stops after 200 steps,** and opening a job is a step. Delete a job, press a mark 200 times, and Undo until it's disabled: the job doesn't come back. README.md and the question before deleting name no such limit.
- **A second fault hides a worn part,** as README.md says. On the 3-speed, mark 3rd and Manual 1st as Works, and Reverse as Slips: the Direct clutch is listed as worn. Mark 2nd as Slips too, and it goes. A pair of bands is first, and there's no warning to look for wear.
- **A wrong tick on a one-way with no direction hides a suspect,** as README.md says. On the 3-speed, take the Low roller's direction off, and tick it in 1st and Reverse. Mark 1st and 3rd as Works, and Reverse as Slips. The Low-reverse band, which is first without the tick in Reverse, isn't listed. The page does point out the one-way.
- **"Could share" is narrower than README.md's words.** They say that the gear would come to need the part if others failed. The 3-speed's 2nd needs the Low roller once the Kickdown band has failed, but the roller has no dot in 2nd. The page counts only failures that leave the ratio as it was, which seems right, so the words should probably say so.
- **Dragging with a finger draws nothing.** Tapping each end works, but the hint offers both.

A shared load of under a billionth of the input's torque is drawn as none, as README.md says. I saw that only in an overdrive of 1 to 1,600,000,000 or more, so it should hurt nobody.
