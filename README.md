# Heights from a Kettle

This is a game for the terminal, about telling a real change from a drift in your instrument. You're a surveyor with five days to find the lowest of five mountain passes, and your only height gauge is the temperature at which water boils. It falls 1 °C for every 300 m that you climb, but it also falls when foul weather lowers the pressure. Wherever you boil becomes a camp, and if you boil there again, your notebook can tell the two apart. Each boiling burns a bundle of fuel, and there isn't much. In the end you stake your reputation on one pass.

It needs a UTF-8 terminal of at least 80 by 24.

    stet build
    tmp/main        # a range picked at random
    tmp/main 1      # range 1, with the same mountains and weather each time

## A first game
Run `tmp/main 1`, which opens on your commission, and type these keys. `h`, `j`, `k` and `l` walk west, south, north and east. The last column quotes a part of each screen, without its extra spaces.

| Type | What you do | What appears |
|-|-|-|
| Space | You close the commission, and see the map. You're the `@`, at the Station. | "Day 1 of 5, 06:00" |
| `lllkkkk` | You walk up the valley. | "Ibex Pass sighted" |
| `khkkkk` | You climb to the pass. | "You stand on Ibex Pass." |
| `b` | You boil the kettle. | "The water boils at 92.25 °C ±0.02, which reads as 2325 m." |
| `jjjjjjjj`, `hhhhhhh`, `kkkkkkk` | You go 8 squares south, 7 west and 7 north. | "You stand on Wind Gap." |
| `b` | You boil again. This pass seems 126 m lower, but some of that may be weather. | "which reads as 2199 m." |
| `p3` | You plan to go back to pass 3. That would narrow the doubt on the difference from ±58 to ±31. | "Boil at Ibex Pass Day 2 07:50 1/5 - ±31 - -" |
| Enter | You go, sleep on the way, and boil. The ground hasn't moved, so the change is the weather's. | "That's 99 m lower than 22 h 25 min ago." |
| `s` | You compare the passes with Wind Gap. The notebook has corrected the difference. | "Ibex Pass 2275 ±209 +101 ±31" |
| Enter | You stake on Wind Gap, and get the verdict. | "You were right. Wind Gap is the lowest pass." |

Ibex Pass was really 93 m higher. You were also lucky, since you never measured the other three. Press `a` to try the range with the next number, or `q` to quit.

## How to play
| Key | What it does |
|-|-|
| Arrows, or h j k l | Walk |
| u | Take back your last step, up to three times |
| b | Boil the kettle |
| g | Gather deadwood |
| r | Rest for an hour, or sleep until dawn |
| t | Travel to a camp, a pass, the Station or the nearest deadwood |
| p | Plan the next boilings, and see the doubts that they would leave |
| n | Read the notebook: each reading, its correction, and a chart of the drift |
| s | Compare the passes, and stake your reputation on one |
| ?, q | Help, and quit |
| Esc | Close a page |

A terminal can't tell Alt from an Esc that arrives together with the next key, so any key with Alt, or within 50 ms of Esc, counts as Esc alone. That does nothing on the map or the verdict, and closes any other page.

`u` is free, but it can't take back travel, a stop of a plan, a boiling, a gathering or a rest, or any step before one. Nor can it take back a step during which the hour turned, since you've seen that hour's sky.

### Doubts and the verdict
In a figure such as `2414 ±12`, the 12 is its doubt. It covers the truth about 19 times in 20, and more often once you have returned to several camps. The very widest doubts cover it about 9 times in 10.

Two passes can be compared closely even while both their heights are in doubt, so look at the differences under `s`. A pass is *clearly above* yours if it leads by more than the doubt, and the doubt is 100 m or less. Its difference and its bar are then green. They're red by the same rule the other way, and otherwise yellow.

If you name the lowest pass and every other was clearly above it, your name is made, and otherwise you were merely right. A miss by up to 30 m is a near miss, and a larger one ruins you.

Going back pays. These figures were measured once with scripted surveyors, on the first 3,000 ranges, and the last column on the first 10,000.

| A surveyor who | Wins | Differences within their doubt | Heights within theirs | "Clearly above" was wrong |
|-|-|-|-|-|
| never goes back | 47% | 93% | 96% | never said |
| also boils at the Station, first and last | 62% | 97% | 95% | never said in 3,000 |
| returns to the foot of each pass | 81% | 97% | nearly all | 1 time in 1,444 |
| returns to the closest rivals | 93% | 98% | nearly all | 0 times in 4,602 |

### Planning
A doubt depends only on where and when you boil, so `p` can show it before you walk. A plan has up to eight stops, and each row has its stop's time, the fuel left and the doubt on each difference. Walks keep to ground that you have seen, and you sleep wherever night stops one.

| Key on the plan page | What it does |
|-|-|
| 1 to 5, 0, or a camp's capital letter | Add a walk to that pass, the Station or that camp, and a boiling there |
| b, g, r | Add a boiling on the spot, a fetch of the nearest deadwood, or a rest |
| Backspace, or Ctrl-H | Remove the last stop. The other pages ignore Ctrl-H |
| x | Remove all the stops |
| Left and right, or h l | Choose the pass that the others are compared with |
| Enter | Carry out the first stop |
| Esc, p, q | Close the page, and keep the plan |

NOTES.md has the finer rules, such as how long each thing takes.

## What's proved, and what's only tested
A proof covers every range and every key, while the tests play a few hundred ranges. The proofs assume the claims of Stet's libraries, and don't rule out a panic, since indexes and the ranges of numbers are checked at run time. They stop before anything is drawn, so apart from the last night's warning they don't cover the words and figures on the screen.

### Can I trust my readings and my notebook?
**It's proved that:**
- Every reading is within 0.02 °C of the boiling point for its place's true height and its hour's pressure. Nothing that you do in a survey changes the heights or the weather.
- No key changes or removes a reading, and the notebook holds the same readings. A survey is only replaced by `a` after its verdict, and then by a fresh one in the next range, with no plan and no step to take back.
- The notebook has the Station's true height. The same readings and the same Station always get the same corrections, whatever the true heights and weather are.

**It's only tested that** the corrections and doubts are right. They agree to the metre with a model that works them out another way, from the same assumptions about the weather. Scripted surveyors check that returning to camps pays, that the doubts are neither too narrow nor too wide, and how far you can trust "clearly above", which can be wrong.

### Is the game fair?
**It's proved that:**
- There's a way from the Station to each pass that crosses no crags, and any two passes differ in height by at least 15 m. So just one is the lowest, and you're right exactly when you named it.
- Only Enter on the stake page stakes, on the pass that's chosen there. There's no verdict until then, and staking is final.
- The verdict and the color given to each bar follow the rules under "Doubts and the verdict". The list of passes that aren't ruled out holds exactly the other passes that aren't clearly above yours.

**It's only tested that** a range has 16 bundles, all within reach, that five days are enough to reach every pass, and that each pass is at most 28 m above the next lower one.

### Does it give anything away?
**It's proved that** the sky is always that of the present hour, and that no key looks at a sky that's still to come. The compiler also checks that only src/app.stet can boil, stake or make a range, that no key can read a verdict, and that drawing a page can't press a key, walk, rest or gather.

**It's only tested that** the screen keeps its secrets until you stake, since src/app.stet or src/expedition.stet could still hand the truth to a page. The same keys are pressed in games that differ in one of these ways, and every screen has to match:
- Their true heights and pressures differ, but their readings agree. Plans are made and followed too.
- All later hours have one of five other skies and pressures, again with plans. Those are swapped in after a range is made, so this wouldn't notice a forecast that was worked out while making it.
- All the ground that you haven't seen differs, with its deadwood and its passes. This compares the plan page alone.

### Are my fuel and my time counted right?
**It's proved that:**
- You only have the 4 bundles that you set out with and those that you gathered, 5 at most. Only `g` on the map and Enter on the plan page gather, one bundle at a time, and no deadwood is gathered twice.
- `b` on the map burns exactly one bundle and adds exactly one reading, for where and when you lit the fire. It's only refused if you have no fuel, the time is up or you have staked. Apart from Enter on the plan page, no other key takes a reading or uses fuel.
- You can only walk and gather by day, and can't climb crags. Steps, boilings, gatherings and rests take the times in NOTES.md, and none is refused unless NOTES.md says so.
- Each step with a walking key is remembered with the two before it, and any other key that passes time forgets them all. `u` on the map takes the last one back exactly when it began in the present hour, your time isn't up and you haven't staked. You're then just where and when you were, with the same ground seen and the same fuel and readings. Otherwise the survey stays as it was, and either way so does your plan.
- Within a survey, only `u` on the map takes a step back or turns the clock back, and never into an earlier hour or to before the end of a boiling.

**It's only tested that** the routes and their times of arrival are right, that you see as far as you should, and that `u` gives the right reason when it's refused. Generated games also compare `u` with a model that keeps the whole survey from before each step.

### Will my plan come true?
**It's proved that:**
- Planning is free: `p` on the map, and every key on the plan page but Enter, leaves the survey as it was. A plan has eight stops at most.
- Enter carries out just the first stop, and takes it off the plan. The stop happens at the place and time on its row, and leaves the fuel on its row: a boiling burns one bundle for one reading, a gathering adds one bundle, and a rest does neither. It never sleeps through the last night. If there's no stop, or the first row has no figures, Enter changes nothing.
- Whichever key would add a stop, a full plan is the first reason for refusing it, and a stop that has become impossible is the second.

**It's only tested that** a stop leads to the right place, that its doubts and the later rows come true, and that it leaves the survey as the same steps by hand would. The tests also check that a stop is refused just when it couldn't be made, that the other reasons come in the order of NOTES.md, and that the page shows them. Generated plans are followed both with Enter and by hand.

### Can I rely on the keys and the screen?
**It's proved that:**
- Each key that you type reaches the game at most once. One that the terminal reports with Alt can only count as Esc, which changes nothing but the page, so it never burns fuel, passes time or stakes.
- From dusk on the fifth day until your time is up, the message that the map is given ends with "Sleeping (r) now ends the survey." Only the question that `q` asks takes its place.

**It's only tested that:**
- A key arrives as the same key, and does what the tables above say. That includes `g`, `r`, Ctrl-H, which key walks which way or opens which page, and that Esc and a key that arrive together are reported as that key with Alt. No key counts while the window is too small.
- The pages have the right figures, bars and charts, and the last night's warning and the stake page's advice fit the screen. The first game above runs as shown.
- The stake page prints the passes that aren't ruled out, and warns about the weather just when it should. A boiling is only called a measure of the drift if it is one.
- Advice only offers what you can still do: on the last night, on a night with no fuel, and once the survey has ended.
- No mark on the map has the color of its background, under any sky, by day or night, with 16 colors, 256 or true color.

## Where things are in src/
| Files | What they have |
|-|-|
| expedition | One survey, its actions and most of the claims. It keeps the truth private |
| thermometer, weather, calendar | The physics, and time |
| grid, land, landscape, relief, sight | The range: its map, how it's made, its heights and what can be seen |
| walks | What it means that a place can be reached, for the proofs |
| reading, notebook, standings, verdict | Readings, their corrections, how the passes compare, and who was right |
| camps | Her camps, and their letters |
| routes, travel | The quickest ways to known places, and when a walk would end |
| plan | The stops of a plan, and when each would happen |
| prospects | What she may yet do, which decides the advice that she's given |
| main, app, view, narration | The terminal, the keys and the messages |
| key_rules | What each key may do, for the proofs |
| page, *_page, map_view, chart | Drawing |

Most tests are beside their modules. secrecy, forecasts, following, taking_back, notebook_model, fairness, clearly_above, nights and first_game are tests of the whole game. player has the helpers that type keys and read the screen, and surveyors has the scripted players.
