# Notes

## Open questions about the spec
- **What is "fencing it in"?** Here the lily is fenced in when some dipper has no path of water to it. So boxing in a dipper counts too, and a pen with one gap doesn't. Each challenge rations its walls to keep such pens from being the easy answer.
- **When do the cycles start to count?** A lily is still before the first ripple arrives, which shouldn't earn a pass. So counting starts once the dippers have run long enough for their ripples to reach it.
- **Does each dipper have its own rhythm?** Here one motor drives them all, so that "a cycle" has one meaning. A dipper can lag the motor by quarters of a cycle.

## Rules that must always hold
1. No ripple crosses an unbroken wall.
2. Ripples travel at the speed that the depth beneath them gives, so shallower water is slower.
3. I pass a challenge only after the lily has stayed below its limit for the required number of whole cycles in a row, with the dippers running. If it has, I do pass.
4. I can't pass by fencing the lily in, by changing the teacher's pieces or rhythm, or by using more pieces than I was given.
5. The pond can't spill: whatever I build, the water stays bounded, and it settles when the dippers stop.
6. A challenge that I saved comes back as I left it, and saving one never loses another.
