# Reviews

## 2027-01-08, at 4352fe5
I found no extreme that breaks a rule in NOTES.md. There are three small bugs, all with causes that a caller builds. The first gap for the owner matters more than any of them.

**What I tried,** through the built C library:
- About 12,000 random jobs against a model of my own, with exact influence lines and a plain loop over every position that NOTES.md says is tried. They mixed all three supports, decimal sizes, weights and spacings of 0, many ties, spread load, varying gaps and marks. Every extreme agreed to 2e-14 of its scale, given the spread load's part, which I checked more loosely by thin strips. Each replayed exactly. About 2,300 unstable beams were refused, with the arrays untouched.
- The ticket's seven cases, README.md's first example, and a thread with a 128 KiB stack.
- About 43,000 influence lines on beams whose lengths vary by up to 1e8 and stiffnesses by up to 1e27. All were within README.md's tolerances.
- The time of about 115,000 jobs with varying gaps, many with level or tied effects, in steps of 0.01 and 0.001. No station took over 0.4 s. 1,000 spans with 2,000 stations took 8 s, and a train of 200 axles with an endless gap took 24 s on five spans, or 32 s with overhangs.

Below, stiffness is uniform, and a bridge of three spans has supports that are free, pinned, pinned and free.

### Bugs
1. **A replay refuses an axle that's placed right on the far tip.**
   - Input: spans of 1.2, 20.2 and 1.2, one axle of 100 and steps of 0.1. Replay `{.step = girder_placed_step, .axle = 1, .position = 22.6}` for the lowest moment at `{.span = 2, .fraction = 0}`.
   - Right answer: -120. The bridge is 22.6 long. NOTES.md lets a cause place an axle anywhere on it, and counts one within 1e-12 of its length from an end as on it. Step 226 gives -120, and `girder_influence_line` gives -1.2 at 22.6.
   - What it did: refused it as `bad_cause`. It accepts 22.599999999999998. Of 13,500 such bridges in tenths of a meter, 2,283 refuse their own length as typed, and 245 others refuse the sum of their spans, as 0.6 + 15.5 + 0.6.
2. **The words for a bad axle or position name only faults that the cause doesn't have.**
   - Input: that job, and a placed cause with `.axle = 0, .position = 10`, or with `.axle = 1, .position = 30`. Pass the refusal to `girder_describe`. Axle 0 is an easy slip, since vehicles and spans count from 0.
   - Right answer: words that mention the axle or the position, since by rule 7 "a refusal tells me what's really wrong".
   - What it did: "the cause names a vehicle, a step or a gap length that this traffic doesn't have".
3. **`position_of` loses a placed axle behind an endless gap.** It's in README.md and hosts/c/positions.h.
   - Input: that bridge, and axles of 100 and 60 whose gap is from 3 to `INFINITY`. Ask for axle 2 of `{.step = girder_placed_step, .axle = 2, .position = 22, .gap_length = INFINITY}`.
   - Right answer: 22. README.md says that it gives "each axle's position from any cause", NOTES.md allows that length, and the replay rightly gives -36.
   - What it did: gave NaN, or 0 with a length of 1e30.

### Known gaps, for the owner to decide
1. **An extreme can be far too mild, even with a short step, when axles that relieve only just clear both tips.** Take spans of 2, 10 and 2, and unmarked axles of 100, 150 and 100 with spacings of 6.9 and 7.15. In steps of 0.05, the highest moment at midspan is 280. But replaying axle 2 at 7.11 gives 366.75, so the extreme is 24 % low, with no warning. README.md names this gap, but its advice to keep the step small beside the shortest span isn't enough. Both outer axles are off for just 0.05 of the trip, which is how much longer the vehicle is than the bridge. Should each axle also be tried just off each free tip?
2. **A vehicle that's filled in field by field may be marked by accident.** This is NOTES.md's open question. With the mark left unset, the ticket's case 3 gave 250 in memory that held bytes of 0x01 or 0xff, and 210 with 0x00 or 0xaa. No call was refused or aborted. Does any of your code build a vehicle that way?
3. **A very long vehicle can lose a whole axle,** as README.md warns. On a cantilever of 4.3, in steps of 1, axles of 1, 100 and 100 with spacings of 1e6 and 4.3 give a root shear of 100, where 200 is right. With 1e4 it's right, so this only matters if you use a huge spacing to keep two groups of axles apart. Should such a vehicle be refused?

## 2027-01-08, at 273508f
A second review of the same code, looking where the first didn't. I found no new bug. The three bugs and three gaps above are still open.

**What I tried,** through the C library from `stet release`:
- Rules 9 and 12, against builds from before gaps could vary (788a487) and before marks (96dd7e5). On 30,000 random jobs each, with repeated vehicles among them, every value, cause, replay and kind of refusal was the same, bit for bit.
- About 30,000 jobs, each also mirrored, put in other units (lengths times 1e-27 to 1e27) and with each span cut in ten. The extremes agreed to 1e-7. Each cause with a varying gap gave the same with the gap fixed at its length.
- The spread load's part against exact areas, on about 4,600 beams. It was within 2e-14 of its scale on ordinary ones, 3e-13 with rigid spans of stiffness 1e30, and 3e-8 with short, limp spans that stand in for hinges.
- The C boundary: bad enums, outputs that overlap each other or the spans, station or weights, outputs side by side, NULL empty arrays, a capped heap, upward rounding, floating-point traps, a coroutine's stack, and callers built with `-Ofast`, `-static` and `-std=c99 -pedantic`. All behaved. Valgrind found no leak or bad read in 300 jobs, refusals included.
- Large jobs. 100,000 vehicles took 1 s a station, and 11 ms a replay. A girder in 300,000 slices gave the uncut girder's moment to 13 digits, in 0.3 s.

Below, stiffness is uniform unless it's given, and vehicles are unmarked, with no spread load.

### Known gaps, for the owner to decide
1. **One overhang and an everyday truck are enough to make an extreme 3 % too mild.** The first gap above needed two tips and a vehicle that only just clears them. Take spans of 3.6, 7.11 and 23.16, free at the left end and otherwise pinned, and axles of 35, 145 and 145 that are 4.3 apart. In steps of 0.05, the highest moment at `{.span = 1, .fraction = 0.1}` is 113.01. Replaying axle 2 at 4.299, going backward, gives 116.35, with the front axle just off the tip. On 9,000 jobs with road trucks, steps of 0.05 missed what steps of 0.001 found by up to 0.8 % of the range with an overhang, but by under 0.03 % with none, or with the vehicle marked. That's a further reason to try each axle just off each free tip.
2. **A long train takes far more time than its answer needs.** README.md says that the time grows as the square of the axles. Take pinned spans of 28, 35, 42, 34 and 41, with 11 stations in each and steps of 0.05, and axles of 300 whose spacings repeat 1.8, 10, 1.8 and 2.1. 600 axles take 17 s and 1,400 take 95 s, but the first 64 alone give the same extremes, to 1e-10, in 0.25 s. Do you rate whole freight trains?
3. **A gap's longest length isn't always tried, so halving the step can narrow a range a little.** NOTES.md leaves out the lengths past the first that's longer than the bridge, though they put the rear part at other positions. Take a span of 13.5, fixed and then pinned, and axles of 20 and 150 with a gap from 8.5 to 14.4. The lowest moment at the fixed end is -389.60 in steps of 1, with the gap at 14.4, and -389.30 in steps of 0.5. That was one job in 30,000, and it only matters if you halve the step to check that results have settled.
