# Notes

## Open questions about the spec
- **How exact should the physics be?** The game uses the straight-line rule that surveyors used: water boils at 100 °C at sea level under 1013 hPa, 1 °C lower for each 300 m, and 0.03 °C lower for each hPa that the weather takes away. The real curve bends a little.
- **Does she know any height to begin with?** She knows one, the Station's, since a kettle can only compare. It's the only figure about the range that the notebook uses and she didn't measure.
- **Should a game be saved?** The spec doesn't ask for it and a game is short, so it isn't. Quitting asks first.

## Rules that must always hold
1. Every reading follows from the true height of where I stood and that hour's pressure, within the stated error of the thermometer.
2. Each boiling uses one whole bundle, and I only have the bundles that I set out with or gathered.
3. A reading, once written, is never changed or lost.
4. The notebook's corrections use only the readings that I took, and nothing tells me the true heights before I stake.
5. I stake once, and I'm told that I was right exactly when my pass is the lowest.
6. Every range is fair: I can walk to every pass, and just one of them is the lowest.
7. Returning to earlier camps pays, and the notebook is honest about how unsure it is.
