# Notes

## Open questions about the spec
None.

## Rules that must always hold
1. The bending and shear that I'm given are those of my beam: they agree with beam theory.
2. No step of any vehicle in either direction, and no position with an axle right on the station, or on or just off a free tip, is worse than the extreme that I'm given. If a gap varies, that holds at each length that's tried, and of each position below that puts two axles on peaks.
3. Every extreme's cause names one vehicle and direction, and says where it stood and how long any varying gap was. That length is in range, and replaying the cause gives that extreme exactly. The same vehicle with its gap fixed at that length gives the same there, to within rounding.
4. Spread load is applied only where it makes the effect worse, and everywhere that it does.
5. A range is never narrowed by adding a vehicle, by marking one to leave out the axles that relieve, or by letting a gap vary that was fixed at its shortest.
6. An unstable support arrangement is refused, and a call that's refused leaves my arrays untouched.
7. Input within the limits below is accepted, and a refusal tells me what's really wrong.
8. The axles' part of a marked vehicle's result is never below 0 for a highest, or above 0 for a lowest.
9. When an axle is placed, no spacing is so long that it costs me an axle that's on the bridge.

## Other rules
- The caller chooses the step's length. The positions with an axle on the station, or on or just off a free tip, count as further steps, and are always tried.
- "Just off" a tip means 1e-11 of the bridge's length beyond it. That axle adds nothing.
- Each vehicle has its own spread load, which may be 0. It counts once, and also lies under the vehicle and in its gaps, wherever that makes the effect worse.
- An axle that relieves an effect counts, unless its own vehicle is marked. It then adds nothing, and the other axles stay where they are. It relieves if its own effect is below 0 when the highest is wanted, or above 0 when the lowest is. One that's right on the station is first put on the side that makes the shear worse.
- A marked vehicle is tried at the same positions and lengths as an unmarked one, and its spread load has the same effect.
- A cause doesn't say which axles were left out. A replay works that out again, for the station, effect and end of the range that it's asked about.
- The beam is continuous, so there are no hinges, and supports don't settle or spring.
- A vehicle is accepted however much longer than the bridge it is. Only its whole steps round by more for that.
- A cause is refused if its vehicle, step or axle doesn't exist, if its position is more than a billionth of the bridge's length off either end, or if its gap's length is out of range. It may place an axle anywhere else, whatever holds the ends.
- An axle that's right on a station counts as being on the side that makes the shear worse. One that's right on an end of the bridge is on it. "Right on" means within 1e-12 of the bridge's length.
- A station is inside its span, so fraction 1 of one span and fraction 0 of the next give the two sides of a pier.
- A vehicle's last step is past the far end, so every range includes 0.
- Vehicles cross one at a time. For a spread load alone, pass one axle of weight 0.
- A vehicle may have one gap that varies, from its spacing to a longest length, which may be infinity. The gap divides it into a front part and a rear part.
- The lengths that are tried are the shortest, then one step length longer each time while that's in range, and the longest itself. Those past the first that keeps the two parts from being on the bridge together are left out. That's the first that's longer than the bridge by over 1e-11 of its length, so that rounding can't decide it. At each length the vehicle is tried as a fixed one is.
- Those lengths depend on the step, so halving it may narrow a range slightly.
- Each position is also tried that has an axle of one part on or just off a free tip, and an axle of the other right on the station, or on or just off a free tip, if the length that this takes is in range.
- A cause may have any length that's in range, tried or not, and even infinity. Its steps go on until the vehicle has left at that length. If the vehicle has no varying gap, the length is ignored.
- A vehicle is refused as bad if the gap that it names doesn't exist, or if its longest length is below the shortest, is not a number, or is finite and over 1e30. Gaps count from 1, so a longest length other than 0 with gap number 0 names one that doesn't exist.
- An exact tie goes to the earlier vehicle, and then to the forward direction. One that's only within rounding doesn't. Among tied positions and lengths of one crossing, any may be named, but always the same one for the same input.
- An empty list of vehicles is refused, since an extreme would have no cause. An empty list of stations is fine.
- The only limits come from doubles. Lengths and stiffnesses are from 1e-30 to 1e30, and loads and spacings from 0 to 1e30. A span is at least a billionth of the bridge, and a crossing takes at most a billion steps, at the longest length that's tried.
- If a span is so short and limp that the beam is in effect hinged there, it's refused, since rounding would spoil the answer.
