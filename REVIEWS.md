# Reviews

The four bugs below have been mended, and a finger now draws by dragging. The owner left the other points as they are.

## 2027-01-08, at b284270

I drove the built page in Chromium, and compared it with an exact solver written from README.md's rules. They agreed on the ratios, engine braking, failed suspects and their order in 1,142 random jobs with flags, on the speeds in 280 more, and on which clutches, brakes and one-ways are loaded in about 2,800 gears. Wear was tried only by hand, and the test to try next was only read. Each of 401 jobs with 24 links, 4 directions and 16 complaints opened within 2 seconds, and no wires overlapped in 1,045 tangles.

I also tried odd names and tooth counts, half-typed fields, double clicks, an empty drawing, the same file twice, saved text that was cut off, doubled or damaged, a full storage and two tabs. I found no wrong ratio or suspect, and no job that was lost without warning. A tab that's left open from before weak spots doesn't drop the flags: it says that it couldn't save.

### Bug: a loaded shaft is drawn with no load, from end to end

**Input.**

- **A shared load.** On a fresh 4-speed, add a drum. Set the Reaction shaft's From to Drum 1, draw a shaft from Drum 1 to the Front ring, and set the Low roller's From to Drum 1. Show Manual 1st.
- **The whole load.** On a fresh 6-speed, add a drum. Set the Shared carrier's To to Drum 1, and draw a shaft from Drum 1 to the Small carrier. Mark 1st as Slips, and show 1st.

**The right answer.** The Reaction shaft is drawn as loaded, since it's the Low-reverse brake's only way to the Front ring, and that brake shares the load with the roller. TICKET.md asks for the rule that such parts are all drawn as loaded "back whole". The Shared carrier is drawn as loaded too, since all that Brake D holds goes through it.

**What the page did.** Each of those shafts is gray along its whole length, which the legend calls "No load", and the load seems to go around it. On the 6-speed, the Shared carrier's card says beside that picture, "Its failure would lose 1st". With two drums added to the 4-speed, the same happened to the Sun shell in 2nd, 4th and Reverse. The examples are right as they come.

README.md says that wires which run together are colored by the sum of their torques, so this was known. It's listed as a bug because the owner asked for no exception, and it shows on ordinary drawings.

### For the owner to decide

- **Undo stops after 200 steps,** and opening a job is a step. Delete a job, press a mark 200 times, and Undo until it's disabled: the job doesn't come back. README.md and the question before deleting name no such limit.
- **A second fault hides a worn part,** as README.md says. On the 3-speed, mark 3rd and Manual 1st as Works, and Reverse as Slips: the Direct clutch is listed as worn. Mark 2nd as Slips too, and it goes. A pair of bands is first, and there's no warning to look for wear.
- **A wrong tick on a one-way with no direction hides a suspect,** as README.md says. On the 3-speed, take the Low roller's direction off, and tick it in 1st and Reverse. Mark 1st and 3rd as Works, and Reverse as Slips. The Low-reverse band, which is first without the tick in Reverse, isn't listed. The page does point out the one-way.
- **"Could share" is narrower than README.md's words.** They say that the gear would come to need the part if others failed. The 3-speed's 2nd needs the Low roller once the Kickdown band has failed, but the roller has no dot in 2nd. The page counts only failures that leave the ratio as it was, which seems right, so the words should probably say so.
- **Dragging with a finger draws nothing.** Tapping each end works, but the hint offers both.

A shared load of under a billionth of the input's torque is drawn as none, as README.md says. I saw that only in an overdrive of 1 to 1,600,000,000 or more, so it should hurt nobody.

## 2027-01-08, second review, at 8ba870e

I drove the released page in Chromium, and looked where the review above didn't. A second exact solver agreed with the page in 762 random jobs: on the suspects and their places, the cleared list, the warning that nothing fits, 97 worn parts with their loads, and 107 tests to try next. It also agreed on the text of 1,524 what-ifs with one or two failed parts, and on the speeds and the loaded symbols and gearsets in 4,572 gears, two thirds of them with a failure. After each of 112 runs of about 65 random edits, Undos and changes of job, the page showed the same as after a reload.

I also tried five gearsets in series with extreme teeth at 99,999 rpm, a drawing at every limit, 300 jobs, blocked storage, files with odd names or a byte order mark, the keyboard, the wheel, drawing while zoomed, a phone's width and the print styles. I found no wrong ratio, speed or suspect, and no panic or hang.

### Bug: a failed shaft is drawn as carrying power

**Input.** On a fresh 8-speed, show 1st. Click the P4 sun shaft, which is the wire from Ring 111 to Sun 23.

**The right answer.** The shaft is drawn as failed, with no power in it. Clutch C is wired straight to the P4 sun, so 1st keeps its ratio without that shaft.

**What the page did.** It says "What if P4 sun shaft failed?", and draws all of 1st's power flowing along 98% of that shaft. The red of the failure is a speck beside a dot, so nothing looks broken. 3rd is the same. The words and the ratios are right, but the picture contradicts them. It does so with nothing failed too: mark 1st as Slips, and the shaft that seems to carry all of its power isn't a suspect.

Each example has a milder case, where a stub of red still shows. On the 3-speed, the failed Front carrier spline carries power along 91% of its length in Reverse. On the 4-speed, the failed Reaction shaft is blue along 79% in Reverse.

This is the converse of the bug above, and it needs no change to an example. Drawing every loaded shaft as loaded wouldn't mend it.

### Small bug: a deleted job's tooth count gets into the next job

**Input.** Add two 3-speeds from New, and open the first. Type 70 for its Front sun, and press Enter, which is refused. Delete that job, so that the second opens. Type 80 for its Front ring, and press Enter.

**The right answer.** The second job shows its own 28 and 62, and then has 28 and 80.

**What the page did.** It showed the deleted job's 70, with the refusal still under it, and then saved 70 and 80.

### Small bug: a part stays lit after its card has gone

**Input.** On a fresh 3-speed, mark 2nd as Slips. Rest the pointer on the first suspect, press Ctrl+Z, and move the pointer away.

**The right answer.** There's no suspect, so no part is lit.

**What the page did.** The Forward clutch stayed lit in the diagram, even after 1st was marked Works, which clears it.

### For the owner to decide

- **Another tab can make a deletion final,** as README.md says. Delete Van in one tab, and only open another job in a second. The first tab's Undo is disabled, while its message still reads "Deleted Van. Undo brings it back." The question warns only of a reload.
- **"Discard it" asks nothing and can't be undone,** as README.md says. It's beside "Save the unreadable text", and one click took the only copy of a job that had one bad tooth count.
- **An arrow key in Kind can cost a one-way its direction.** On the 3-speed, press Up and then Down in the Low roller's Kind. It's a one-way again, but 1st is Output free. The page points out that it has no direction, but not that one was just lost, or that Undo brings it back.
- **An input speed of 750.5 or 100000 empties the rpm column,** and nothing says why.
- **The zoom buttons can cover the Output.** On the 8-speed with 13 more brakes, in a window 1,060 pixels wide, the middle of the Output is under Show all.
