# Notes

## Open questions
- SPEC.md doesn't say how much the player may see. A thermometer at the valves would make the delay harmless, so during a shift there are no numbers for temperature: only the color of the pipes, and what the bathers say. The charts give the numbers afterward.

## Rules that must always hold
1. Water leaves each pipe in the order it entered, in whole measured portions. No portion is lost, made up or changed on the way.
2. The available flow is shared according to all the open valves. The showers never get more than there is, a shut valve gets nothing, and opening one valve never gives another more.
3. Bathers react only to water that has actually reached them. Nothing that I do at the valves changes the temperature they feel until the water ahead of it has run out.
4. The boiler only drains, and loses just the hot water that the showers draw.
5. The shift always ends, and then every bather has a chart of what they really felt and where my valves really stood.
6. Patience pays: waiting for a correction to arrive does better than answering every complaint at once, and better than doing nothing.
