# Notes

## Open questions about the spec
- **Should a tie within rounding also go to the forward direction?** Only an exact one does. README.md's example was expected to be forward at step 973, but backward at 973 is worse by the last bit, so that's the one named. Naming forward would break rule 2 by that bit, and narrow the range by it.

## Rules that must always hold
1. The bending and shear that I'm given are those of my beam: they agree with beam theory.
2. No step of any vehicle in either direction, and no position with an axle right on the station or on a free tip, is worse than the extreme that I'm given.
3. Every extreme's cause names one vehicle and direction, and says where it stood. Replaying it gives that extreme exactly.
4. Spread load is applied only where it makes the effect worse, and everywhere that it does.
5. Adding a vehicle never narrows the range.
6. An unstable support arrangement is refused, and a call that's refused leaves my arrays untouched.
7. Input within the limits below is accepted, and a refusal tells me what's really wrong.
8. No range is narrower than the whole steps alone would make it.

## Other rules
- The caller chooses the step's length. The positions with an axle on the station or on a free tip count as further steps, and are always tried.
- Each vehicle has its own spread load, which may be 0. It also lies under the vehicle, wherever that makes the effect worse.
- An axle that relieves an effect counts.
- The beam is continuous, so there are no hinges, and supports don't settle or spring.
- A vehicle is accepted however much longer than the bridge it is. An axle that's put on a station or a tip is still right on it.
- A cause is refused if its vehicle, step or axle doesn't exist, or if its position is off the bridge. It may place an axle anywhere on the bridge, since any point could be a station.
- An axle that's right on a station counts as being on the side that makes the shear worse. One that's right on an end of the bridge is on it. "Right on" means within 1e-12 of the bridge's length.
- A station is inside its span, so fraction 1 of one span and fraction 0 of the next give the two sides of a pier.
- A vehicle's last step is past the far end, so every range includes 0.
- Vehicles cross one at a time, with fixed spacings. For a spacing that varies, pass a vehicle for each value. For a spread load alone, pass one axle of weight 0.
- An exact tie goes to the earlier vehicle, and then to the forward direction. Among tied positions of one crossing, any may be named, but always the same one for the same input.
- An empty list of vehicles is refused, since an extreme would have no cause. An empty list of stations is fine.
- The only limits come from doubles. Lengths and stiffnesses are from 1e-30 to 1e30, and loads and spacings from 0 to 1e30. A span is at least a billionth of the bridge, and a crossing takes at most a billion steps.
- If a span is so short and limp that the beam is in effect hinged there, it's refused, since rounding would spoil the answer.
