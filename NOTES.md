# Notes

## Open questions about the spec
- **What is a step?** The spec gives no size. The caller passes one length, and step k puts the front axle k of them past the end where the vehicle enters. A peak that falls between two steps is missed, so the answer is the worst *step*, and is usually a little under the worst position. Within a step of a free tip it can be far under, since an axle may step right over that stretch. Axles of 35, 145 and 145 that are 4.27 apart, in steps of 0.05, give a tip a shear of 35 and not 145. Also trying each axle right on each station and tip would mend that, but a cause would no longer be a step.
- **Whose is the spread load?** Each vehicle carries its own, which may be 0, since codes pair one with a design truck and none with most permit trucks. It also lies under the vehicle, wherever that makes the effect worse.
- **Does an axle that would relieve an effect count?** Yes. The spec only exempts the spread load, though some codes also leave out such axles.
- **Which supports are there?** Each end of a span is free, pinned or fixed. The beam is continuous, so there are no hinges, and supports don't settle or spring.
- **Should a vehicle over a thousand times as long as the bridge be refused?** It's accepted, but rounding may then put an axle that belongs right on a station just beside it, so that the worst shear is found a step away. That was seen from 5,000 times, and loses as much as any missed peak: 31% on a span of 1.73 in steps of 0.6, and all of it if a step is longer than the span. Refusing would also turn away a 2 km train on a 1.73 m culvert, which comes out right.

## Rules that must always hold
1. The bending and shear that I'm given are those of my beam: they agree with beam theory.
2. No step of any vehicle, in either direction, is worse than the extreme that I'm given.
3. Every extreme names one vehicle, direction and step that reproduces it.
4. Spread load is applied only where it makes the effect worse, and everywhere that it does.
5. Adding a vehicle never narrows the range.
6. An unstable support arrangement is refused, and a call that's refused leaves my arrays untouched.
7. Input within the limits below is accepted, and a refusal tells me what's really wrong.

## Other rules
- An axle that's right on a station counts as being on the side that makes the shear worse. One that's right on an end of the bridge is on it. "Right on" means within 1e-12 of the bridge's length.
- A station is inside its span, so fraction 1 of one span and fraction 0 of the next give the two sides of a pier.
- A vehicle's last step is past the far end, so every range includes 0.
- Vehicles cross one at a time, with fixed spacings. For a spacing that varies, pass a vehicle for each value. For a spread load alone, pass one axle of weight 0.
- An exact tie goes to the earlier vehicle, and then to the forward direction. Among tied steps of one crossing, any may be named, but always the same one for the same input.
- An empty list of vehicles is refused, since an extreme would have no cause. An empty list of stations is fine.
- The only limits come from doubles. Lengths and stiffnesses are from 1e-30 to 1e30, and loads and spacings from 0 to 1e30. A span is at least a billionth of the bridge, and a crossing takes at most a billion steps.
- If a span is so short and limp that the beam is in effect hinged there, it's refused, since rounding would spoil the answer.
