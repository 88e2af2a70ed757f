# Notes

## Open questions about the spec
None.

## Rules that must always hold
1. The bending and shear that I'm given are those of my beam: they agree with beam theory.
2. No position that README.md says is tried is worse than the extreme that I'm given. That covers every whole step of every vehicle in both directions, each axle on each sharp peak, and each length and stretch of a gap that varies.
3. Every extreme's cause names one vehicle and direction, and says where it stood and how long any varying gap was. That length is in range, and replaying the cause gives that extreme exactly. The same vehicle with its gap fixed at that length gives the same there, to within rounding.
4. Spread load is applied only where it makes the effect worse, and everywhere that it does.
5. A range is never narrowed by adding a vehicle, by marking one to leave out the axles that relieve, or by letting a gap vary that was fixed at its shortest.
6. An unstable support arrangement is refused, and a call that's refused leaves my arrays untouched.
7. Input within README.md's limits is accepted, and a refusal tells me what's really wrong.
8. The axles' part of a marked vehicle's result is never below 0 for a highest, or above 0 for a lowest.
9. When an axle is placed, no spacing is so long that it costs me an axle that's on the bridge.

## Other rules
- A vehicle's spread load counts once. It also lies under the vehicle and in its gaps, wherever that makes the effect worse. For a spread load alone, pass one axle of weight 0.
- A marked vehicle is tried at the same positions and lengths as an unmarked one. An axle that's right on the station is put on the worse side before it's asked whether it relieves.
- A vehicle is accepted however much longer than the bridge it is.
- The last length that a gap is tried at, if its range goes so far, is the first that's longer than the bridge by over 1e-11 of the bridge's length, so that rounding can't decide it.
- A cause is refused if its vehicle or its step doesn't exist. It may place an axle by either end, whatever holds that end. Its gap's length may be infinity if that's in range, and is ignored if its vehicle has no varying gap.
- A vehicle whose `varying_gap` is 0 is refused as bad unless its `longest_gap` is 0 too.
- An exact tie goes to the earlier vehicle, and then to the forward direction. One that's only within rounding doesn't. Among tied positions and lengths of one crossing, any may be named, but always the same one for the same input.
- An empty list of stations is fine.
- A call with several faults is told of only one. The supports are checked before the spans, then the step length, the vehicles, the stations and the size of the output arrays.
