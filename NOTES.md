# Notes

## Rules that must always hold
1. Water leaves each pipe in the order it entered, in whole measured portions. No portion is lost, made up or changed on the way.
2. The available flow is shared according to all the open valves. The showers never get more than there is, a shut valve gets nothing, and opening one valve never gives another more.
3. Bathers react only to water that has actually reached them. Nothing that I do at the valves changes the temperature they feel until the water ahead of it has run out.
4. The boiler only drains, and loses just the hot water that the showers draw.
5. The shift always ends, and then every bather has a chart of what they really felt and where my valves really stood.
6. Patience pays: waiting for a correction to arrive does better than answering every complaint at once, and better than doing nothing.
7. Every guest is announced from ten seconds before they arrive, or from the start of the shift, until they arrive.
8. On a chart, no green row holds a temperature that the bather would complain of, and no plain row holds one that's strictly inside their range.
9. No temperature is shown as a number during a shift, since a thermometer would make the delay harmless. There's only the color of the water, and what the bathers say.
10. Once a bather's flow has been steady for two seconds, they change their mind about a trickle once at most, for as long as it stays steady. Such a change is to a trickle only below three portions a second, and from one only above three.
11. Every yelp shows on the bather's chart, zoomed in or out, in its own color, where and when it happened. In 16 colors it shares its hue with the milder complaint, and the readout names it.
12. A complaint is never blamed on anything that happened after its water left the valves, or on a turn at an empty stall.
13. Every time, temperature, valve and change in the report is what really happened.
14. Zooming never moves the cursor or a mark, and never changes the readout, the strip or the valves' bars.
15. Pressing Z twice leaves the report exactly as it was.
16. The felt line is never green in a cell that stands for a tick of complaint.
17. Every part of a chart puts a given tick in the same column.
18. A slip as the shift ends doesn't throw the report away. For its first second, it ignores R, N and Q.
19. While a ◆ shows, no portion that was wholly mixed after its turn has landed, and once it's gone, one has.

## Other rules
- A shift has twelve guests, and ends when the last one leaves. Its number decides who comes, when and where. Shift 9999 is followed by shift 1.
- A guest is announced at their own stall, with their name, whether they like it cool, warm or hot, and the seconds to go. If the stall is in use, that's marked "Next", and hides nothing of the bather at 80 by 24.
- The first guest always takes shower 1, which has the shortest pipe.
- A valve has 12 notches, and stays where it was left. An empty stall draws no water, but its valves can be set for the next guest.
- A stall has one ◆, for its last turn, and it waits at the mixer until its portion has entered the pipe. Pushing a valve against its stop isn't a turn.
- Pipes start the shift full of water at 28°. Water doesn't cool in a pipe, so a new bather first gets what was mixed for the last one.
- The cold main is at 14°. The boiler cools from 64° to 52° as it drains, and once it's empty there's only cold water.
- Wide valves needn't always lose, and in a few shifts they do as well as moderate ones.
- The hot main is weaker than the cold, so an arrival usually cools the other showers, and a departure warms them.
- Water is drawn in eight colors, from blue through cyan and yellow to red. Below 38° it's on the blue side. A terminal with 16 colors shows just those four, which change at 25°, 38° and 46°.
- A change in pressure is felt at once, as portions come faster or slower. Only temperature has to travel.
- A guest wants 33° to 43°, give or take 1.25° to 2°, and means to stay 42 to 56 seconds. They yelp at water that's more than 3° outside that range.
- A bather arrives with no complaint of the flow. Once they've been there for two seconds, they go by the portions of the last two seconds, at each tick. Five or fewer is a trickle, seven or more isn't, and at six they keep their opinion. They keep count while they're testing the water, yelping or dry.
- After a second and a half with no portion, a bather is dry. Being dry or yelping comes before a trickle, and a trickle before a mild complaint of the temperature.
- For their first eight seconds a bather only tests the water. They comment on it, but lose no patience, earn no tip and add no yelp to the count.
- After that, a yelp is counted each time that they start to freeze or to be scalded, however long it lasts, and so is one that's going on as the eight seconds end. Going straight from one to the other is a new yelp. So is a yelp after a dry spell, even at the same water, since they yelp again.
- A bather storms out after 36 seconds of grumbling, or 18 of yelping or being dry. Comfort wins their patience back.
- A bather tips ten cents for each second of comfort, or nothing if they storm out. The rank goes by the share of the possible tips, and rises at 20%, 45%, 65% and 80%.
- Esc works as Space does, and Enter starts or carries on too. So does N at "Leave the shift?".
- Valves can't be turned during a pause. A terminal that's too small pauses the shift, and then only Q and Y work.
- A key that a report ignores in its first second isn't saved for later, and nothing on the screen shows the wait. That second goes by the clock, even while the terminal is too small, and no key or resize lengthens it. The other keys and Ctrl-C work at once.
- A chart's row that only touches an end of the bather's range is plain. On a coarse scale, even the ideal's row can be dim.
- A chart's column covers about a second. Its bar shows the valve's furthest move in those ticks, from where it stood at the tick before them, or at the visit's first. If it went both ways, the smaller move doesn't show.
- A chart's felt line is in the color of the bather's reaction. Where both lines share a cell, only the felt one shows.
- A cell that stands for a tick of yelping has that yelp's color, even in the first eight seconds, so a brief shock can look up to a column longer at each end. Any other cell that stands for a tick of complaint has the color of chilly, too warm or a trickle. A dry tick has no dots, so no cell stands for it.
- The rise or fall that leads to a tick is part of that tick. Among a cell's yelps, or else among its milder complaints, one that was felt in that cell comes before one whose line only passes through, and then the latest wins.
- Z zooms a chart in and out, and does nothing outside the report. The zoom stays on for every bather until Z is pressed again, and each new report comes up zoomed out. While it's on, it says "zoomed" below the temperatures, whatever the scale was before.
- Zoomed in, each of the eleven rows is one degree, and water that's 5.5° or more from the ideal is off the chart. A line runs to that edge and stops, and comes back in from it. One that jumps from beyond one edge to beyond the other crosses the whole chart.
- A yelp that's off the chart belongs to the cell at that edge, in its own column. If the felt line has no dots there, the cell shows ▲ or ▼ in the yelp's color, which covers the sent line as the felt one would. The legend explains the arrows only while a yelp is off the chart.
- In 256 colors, a dim row is one solid shade. With fewer, that shade can't be told from the background, so the row is stippled.
- A chart's cursor stands on one tick, and moves by a second, as far as the first or last. A chart always opens on its first complaint, or else its first tick, which is 0.0s.
- A complaint begins when a bather feels a portion that's chilly, freezing, too warm or scalding for them, and the one that they felt before it, if any, wasn't in that grade. That holds while they're testing the water, while a trickle hides it, and across a dry spell.
- If several portions land in one tick, the bather feels only the last.
- The readout gives the cursor's time, the reaction and the exact temperature felt, how long before that the portion's last drop left the valves, and where they stood then. Standing water has no such time or valves, and a dry bather has no portion.
- The cursor's column is marked, and so is the one where its portion left, if that's within the visit. Neither mark hides a line, a bar or a sign.
- A change is a turn at a stall in use, or an arrival or departure at a stall with a valve open. It belongs to the first tick whose water it affects, so a departure belongs to the tick after the bather's last. Turns at one stall between two ticks are one change, or none if they cancel.
- A stall is empty until its bather's first tick, and from the end of their last. So a turn just before an arrival or just after a departure is no change.
- A chart's strip marks each change at another stall during the visit. A column has the sign for a mixture only if its changes are of different kinds.
- A complaint's cause is the first of these that applies:
  1. The portion was standing water.
  2. It was all mixed before they came. It's left over from the bather who was there for its last drop.
  3. The portion that they felt before it held any water from before they came, so this is the first of their own.
  4. The changes after the tick of that earlier portion's first drop, up to and including the tick of this one's last. Their own stall's come first, and the rest go by time and then by shower. The first two are shown, and the others are counted.
  5. Nothing changed but the boiler.
- Nothing is saved between runs.
