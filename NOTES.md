# Notes
README.md explains the terms that are used here.

## Rules that must always hold
1. Water leaves each pipe in the order it entered, in whole measured portions. No portion is lost, made up or changed on the way.
2. The available flow is shared according to all the open valves. The showers never get more than there is, a shut valve gets nothing, and opening one valve never gives another more.
3. Bathers react only to water that has actually reached them. No turn changes the temperature that they feel until the water ahead of it has run out.
4. The boiler only drains, and loses just the hot water that the showers draw.
5. While a ◆ shows, no portion that was wholly mixed after its turn has landed, and once it's gone, one has.
6. Once a bather's flow has been steady for two seconds, they change their mind about a trickle once at most, for as long as it stays steady. Such a change is to a trickle only below three portions a second, and from one only above three.
7. Every guest is announced from ten seconds before they arrive, or from the start of the shift, until they arrive.
8. No temperature is shown as a number during a shift, since a thermometer would make the delay harmless.
9. Patience pays: waiting for a correction to arrive does better than answering every complaint at once, and better than doing nothing.
10. The shift always ends, and then every bather has a chart. Every time, temperature, valve and change in the report is what really happened, and every part of a chart puts a given tick in the same column.
11. A slip as the shift ends doesn't throw the report away: R, N and Q do nothing in its first second.
12. On a chart, no green row holds a temperature that the bather would complain of, and no plain row holds one that's strictly inside their range.
13. Zoomed in or out, the felt line is never green in a cell that stands for a tick of complaint, and every yelp shows where and when it happened, in its own color if the terminal has 256.
14. A complaint is never blamed on anything that happened after its water left the valves, or on a turn at an empty stall.
15. Zooming never moves the cursor or a mark, or changes the readout, the strip or the bars, and zooming twice leaves the report exactly as it was.

## Other rules

### Guests
- The first guest always takes shower 1, which has the shortest pipe.
- A guest's ideal is from 33° to 43°, and their range is 1.25° to 2° each side of it. They mean to stay 42 to 56 seconds.
- An announcement gives the guest's name and the seconds to go. If the stall is in use, it begins "Next", and hides nothing of the bather at 80 by 24.
- A yelp is counted each time that a bather starts to freeze or to be scalded, however long it lasts, and so is one that's going on as they finish testing the water. Going straight from one to the other is a new yelp. So is a yelp after a dry spell, even at the same water.

### Water
- Standing water is at 28°, and water doesn't cool in a pipe. The cold main is at 14°. The boiler cools from 64° to 52°, and once it's empty there's only cold water.
- The hot main is weaker than the cold, so an arrival usually cools the other showers, and a departure warms them.
- A change in pressure is felt at once, as portions come faster or slower. Only temperature has to travel.
- A stall has one ◆, which waits between the valves until its portion has entered the pipe. Pushing a valve against its stop isn't a turn.
- Water is drawn in eight colors, from blue through cyan and yellow to red. Below 38° it's on the blue side. A terminal with 16 colors shows just those four, which change at 25°, 38° and 46°.

### Screens and keys
- While the terminal is too small, only Q and Y work, and the shift stays paused afterward.
- A key that a held report ignores isn't saved for later, and nothing on the screen shows the wait. The report's other keys work at once.
- The rank rises at 20%, 45%, 65% and 80% of the possible tips.
- Shift 9999 is followed by shift 1. Nothing is saved between runs.

### A chart's lines and bars
- A row that only touches an end of the bather's range is plain. On a coarse scale, even the ideal's row can be dim.
- A column covers about a second. Its bar shows the valve's furthest move in those ticks, from where it stood at the tick before them, or at the visit's first. If it went both ways, the smaller move doesn't show.
- Where both lines share a cell, only the felt one shows.
- A cell that stands for a tick of yelping has that yelp's color, even while they test the water, so a brief shock can look up to a column longer at each end. Any other cell that stands for a tick of complaint has the color of chilly, too warm or a trickle. A dry tick has no dots, so no cell stands for it.
- The rise or fall that leads to a tick is part of that tick. Among a cell's yelps, or else among its milder complaints, one that was felt in that cell comes before one whose line only passes through, and then the latest wins.
- A line that's off the chart comes back in from the same edge. One that jumps from beyond one edge to beyond the other crosses the whole chart.
- A yelp that's off the chart belongs to the cell at that edge, in its own column. Its arrow has the yelp's color, and covers the sent line, but shows only if the felt line has no dots there. The legend explains the arrows only while a yelp is off the chart.
- The word "zoomed" is below the temperatures whenever the zoom is on, even if the rows were a degree already.

### The cursor, the strip and the readout
- A chart always opens on its first complaint, or else on its first tick, which is 0.0s. The cursor stops at the first tick and the last.
- A complaint can begin while the bather is testing the water, or while a trickle hides it. A dry spell doesn't begin the same one again.
- The readout times a portion from its last drop, and gives the valves as they stood then. Standing water has no such time or valves, and a dry bather has no portion. There's a ╎ only if the portion left during the visit.
- A change belongs to the first tick whose water it affects, so a departure belongs to the tick after the bather's last. Turns at one stall between two ticks are one change, or none if they cancel.
- A stall is empty until its bather's first tick, and from the end of their last. So a turn just before an arrival or just after a departure is no change.
- A column of the strip has the sign for a mixture only if its changes are of different kinds.
- In a cause, the changes at the bather's own stall come first, and the rest go by time and then by shower. The first two are shown, and the others are counted.
