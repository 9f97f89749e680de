# Reviews

## 2027-01-09, after the zoom
"After tick 1190" counts the shift's ticks. Other times are the readout's, and a chart's 48 columns are counted from 0.

### What I tried
- The built game in a terminal: whole shifts in 256 and 16 colors, a flood of keys, odd keys, a paste, Ctrl-Z, Ctrl-C, sizes from 1 by 1 to 200 by 60, R twice, and bad values of `--shift`.
- 120 shifts of random turns, in two of which the boiler ran dry. On their 1,440 charts I pressed Z twice and visited all 4,986 complaints. Nothing panicked, Z twice changed nothing, and the boiler was never blamed for warmer water.
- The same turn or slip at each of many neighboring ticks, including those around an arrival.

### Bugs
I found one. It's small, and doesn't affect play or tips.

**1. A valve's bar can show a turn one column later than the rest of the chart does.**
- Input: shift 95, and after tick 1190 open shower 1's hot valve to 12 (the zoom ticket's case 1). Choose Fern. I saw this in the built game too.
- Right answer: the hot bar rises in column 45. The turn is at 45.0s, which is in column 45, where the sent line rises. A column shows the valve's furthest move in its time (NOTES.md), and every time and valve in the report is what really happened (rule 13).
- What it did: the sent line rises in column 45, but the hot bar stays at 4 there, and rises in column 46. So the water seems to get hotter before the valve is turned. A tick earlier or later, the two agree.
- A brief slip lands wholly in the wrong column. In shift 95, shut shower 2's cold valve after tick 996, and open it to 6 after tick 997. Zelda's sent line spikes in column 7, where the cold bar shows 6. The bar shows the valve shut in column 8, though it stood at 6 for all of that column's time. Ticks 1006 and 1007 do the same in columns 8 and 9.
- About one turn in ten is shown late like this.

### For the owner to decide
Each of these follows a rule in NOTES.md, but could mislead a player.
1. **Should a mild complaint always show in the felt line?** Shift 95: shut shower 2's cold valve after tick 1000, and open it to 6 after tick 1001. Zoomed in, Zelda's line peaks in the plain rows for 37° and 38°, and is the green of contentment there, while the readout says "too warm 38.13°".
2. **Should the bars show both moves, when a valve goes both ways in one column?** Shift 95: set shower 2's cold valve to 3 after tick 997, to 10 after tick 1000 and to 6 after tick 1003. Zelda is scalded by water "sent at H4 C3", but the cold bar never falls below 6, and at the ╎ it shows 10.
3. **Should a turn just after an arrival be named as a cause?** Shift 95: shut shower 2's cold valve after tick 919, which is at 0.1s of Zelda's visit. She's scalded at 51.76°, and the only cause given is "the first of Zelda's own water". A tick later, the turn is named.
4. **Should a lack of water count as a complaint in the report?** Shift 95: shut both of shower 2's valves after tick 1000. Zelda storms out for want of water, but her chart opens on "content", and "." finds nothing. A trickle has no cause either.
5. **Should a bather feel every portion that lands?** Shift 7, with shower 1 at H12 C10 from the start: shut its cold valve after tick 201, and open it to 10 after tick 202. A portion at 48.53° lands on Noor, who yelps above 46.5°. Another lands in the same tick, so she feels nothing above 43.6°, and doesn't yelp. The same slip a tick earlier makes her yelp.

## 2027-01-09, a second look
The code is the same as for the review above, so its bug and its questions still stand. Ticks and times are given as they are there.

### What I tried
- A model of the game, written apart from it in another language, against 300 shifts. They were played in five ways: at random, patiently, with wide valves, with a notch or two, and with turns at the ticks around each arrival and departure. The boiler ran dry in four.
  - On 88,018 screens during a shift, I compared the remarks, the water's age, the delays, the hearts, the countdowns, the announcements, the boiler and the tips.
  - On 93,600 screens of the report, I compared every dot of both lines, the strip, the yelps, the tips and the readout with its causes, while moving the cursor and zooming. Nothing differed.
- What README.md promises of the ◆, against what the bathers say while it's in the pipe.
- The built game under eleven settings of the terminal's type and colors, with a hang-up, four signals, redirected input and output, and the key codes of other terminals. It keeps time at 500 by 150, and uses no processor during a pause.

### Bugs
I found one. It's small, and doesn't affect the water or the tips.

**1. A bather complains of a turn's water before that turn's ◆ has landed.**
- Input: shift 95, and shut shower 1's cold valve before Rufus arrives. I saw this in the built game too.
- Right answer: the ◆ has gone by the time that he's scalded. README.md says, "Until it lands, any complaint is about older water, so wait."
- What it did: after ticks 124 to 126 he yelps "HOT HOT HOT!" while the ◆ is still in the pipe's last cell. That portion is at 63.99°, and all of it was mixed after the turn.
- It happens in the middle of a visit too. In shift 95, shut shower 2's cold valve after tick 1000. Zelda yelps after ticks 1128 to 1131 with the ◆ still in the pipe, though the report gives that very turn as the cause. Of the same turn at each of the ticks from 960 to 1059, 78 do this.
- The ◆ is one portion late, so a slow flow makes it worse. If that turn is to H1 C0 instead, Yuki yelps at its water for a second and a half from tick 1602, with the ◆ still showing.

### For the owner to decide
Neither breaks a rule in NOTES.md.
1. **Should a dry spell make the same yelp count again?** Shift 95: set shower 5 to H1 C0 before anyone comes. Hilda feels nothing but standing water at 28°, and "." finds one complaint, but her heading says "10 yelps", since she's dry between portions. Untouched, she's freezing at every portion too, and it says "1 yelp". NOTES.md doesn't say how yelps are counted.
2. **Should the report ignore R, N and Q for its first moment?** Untouched, shift 95 ends at tick 1862, when Basil storms out with 31s on his countdown. R is next to E, and a slip that does nothing a tick earlier then starts the shift again, and the unread report is gone for good. Q, which is next to W, quits without asking.
