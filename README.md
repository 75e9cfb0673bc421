# Heights from a Kettle

A game for the terminal. You have five days to find the lowest of five mountain passes, and your only height gauge is the temperature at which water boils. It falls 1 °C for every 300 m that you climb, but it also falls when foul weather lowers the pressure. Boil again at an earlier camp, and your notebook can tell the two apart. Each boiling burns a bundle of fuel, and there isn't much.

    stet build
    tmp/main        # a range picked at random
    tmp/main 1      # range 1, with the same mountains and weather each time

It needs a UTF-8 terminal of at least 80 by 24.

| Key | What it does |
|-|-|
| Arrows, or h j k l | Walk |
| b | Boil the kettle, which makes a camp |
| g | Gather deadwood |
| r | Rest for an hour, or sleep until dawn |
| t | Travel to a camp, a pass, the Station or the nearest deadwood |
| n | Read the notebook: each reading, its correction, and a chart of the drift |
| s | Compare the passes, and stake your reputation on one |
| ?, q | Help, and quit |

A figure such as `2414 ±12` covers the truth about 19 times in 20. Two passes can be compared closely even while both their heights are in doubt, so look at the differences under `s`. Boiling once on each pass wins about half of all games, and going back to the closest rivals wins about nine in ten.

## What's proved
- Every reading is within 0.02 °C of the boiling point for its place's true height and its hour's pressure, and nothing that you do changes the heights or the weather.
- A boiling burns exactly one bundle and adds exactly one reading, for where and when you lit the fire. It's only refused if you have no fuel, the time is up or you have staked, and then it changes nothing.
- You only have the fuel that you set out with or gathered, and no deadwood is gathered twice.
- No action changes or removes a reading, and the notebook holds the same readings.
- The same readings and the same Station always get the same corrections, whatever the true heights and weather are.
- There's no verdict until you stake, and staking is final. The verdict counts you right exactly when no pass is lower than yours.

## What's only tested
- That the corrections are good and their doubts honest, and that returning to camps pays. Scripted surveyors play whole games for this.
- That every pass and bundle can be reached, and that just one pass is the lowest.
- The keys, the routes, and all that the pages show, including that they give nothing away before you stake.

Indexes and the ranges of numbers are checked at run time.

## Where things are in src/
| Files | What they have |
|-|-|
| expedition | One survey, its actions and most of the claims. It keeps the truth private |
| thermometer, weather, calendar | The physics, and time |
| grid, land, landscape, relief, sight | The range: its map, how it's made, its heights and what can be seen |
| reading, notebook, standings, verdict | Readings, their corrections, how the passes compare, and who was right |
| routes, travel | The quickest ways to known places |
| main, app, view, narration | The terminal, the keys and the messages |
| page, *_page, map_view, chart | Drawing |
