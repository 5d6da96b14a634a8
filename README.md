# Pigeon Race Flock Chart

This web page shows a fancier where his slower pigeons lose their minutes. From the birds' tracker records, it draws each one's gap to the leader along the way home. It braids together the lines of birds in a flock, and marks where they split, were reunited, circled or landed. It has no server, and the records stay in the browser.

## Try it

Run this in the project's folder, and open http://127.0.0.1:8080.

    stet run --watch

The page opens on one of three invented races. To chart your own, press **Paste your race**, paste these rows under **Positions**, and press **Draw the chart**. Each row has a bird, a time, a latitude and a longitude.

    Ace, 08:00:00, 50.00, 4.00
    Ace, 08:05:00, 50.05, 4.00
    Ace, 08:10:00, 50.10, 4.00
    Dozy, 08:00:00, 50.00, 4.00
    Dozy, 08:05:00, 50.05, 4.00
    Dozy, 08:10:00, 50.05, 4.00
    Dozy, 08:15:00, 50.10, 4.00

The page shows a race of 11.1 km, released at 08h00, with 2 of 2 home. Dozy has lost 5:00, all of it resting. Its diary says that it "landed, and rested for 5:00" and "parted from Ace" at 08h05, and got home at 08h14.

Choose a bird and drag the two cursors, and its lost time between them is divided into resting, wandering and slower flying. A table does the same for the whole team. Click a marker, or a moment in the diary, to put the cursors around it. You can also zoom to the cursors, or replay the race. The dialog takes CSV files too, and [your race sheet](#the-race-sheet-and-the-result).

## What is proved, and what is only tested

These things are proved, for any positions that the chart keeps:
- A bird is in at most one flock at a time, and a brief crossing of paths never makes a flock.
- The three kinds of lost time add up to the measured gap.
- A dropout, when a tracker goes silent, is never called a rest.
- The result's order, ranks and speeds are right for the clockings and the distance that were read.

The way from the pasted rows to those positions is only tested. That covers reading the rows, setting aside wild and frozen positions, and finding the release and the loft. The splits, reunions and circles are only tested too, and so are all the wording and drawing.

The page is written in Stet, whose pages are experimental. It has only been tried in Chromium, and only with made-up records.

The rest of this file gives the rules and their known limits. A rule that must always hold is in bold, and is followed by how it's checked.

[Records](#records) · [The release](#the-release) · [Home, and the end of the race](#home-and-the-end-of-the-race) · [Dropouts](#dropouts) · [Rests and circles](#rests-and-circles) · [Gaps and lost time](#gaps-and-lost-time) · [Flocks](#flocks) · [Splits and reunions](#splits-and-reunions) · [The race sheet and the result](#the-race-sheet-and-the-result) · [The code](#the-code)

## Records

The birds have to be released together and fly to one loft. A race can have up to 60 birds and 2,000 km. The dialog lists the layouts that it reads. If records are refused, the race before stays on the chart. The last race that was pasted is kept for the next visit, if the browser has room.

Birds that share a name are told apart by their rings. Two files with one name are one bird if they follow each other or have the same rows where they overlap, and otherwise they're two. If the records give time zones, their clock is that of the first such row.

The positions are thinned to about one in 10 seconds, and put on a flat map. A position is *wild* if it has to be set aside so that the rest could be flown at 55 m/s, and as few go as possible. Each bird is also given a position at the release. Between two positions, a bird is taken to have gone straight, at a steady speed.

Notes above the chart say what was left out, such as a second race, and when the loft or the release is in doubt.

**No bird is cut short or left out without a note that names it,** except that a bird with no usable position is left out with no note. That's one whose positions are all blank or `0,0`, or whose file has only a header.
- Only tested (any_straggler.tests).

**What a tracker sends in the baskets, or once its bird is home, changes no rest or dropout.**
- Only tested, on generated flights with and without such rows, to a loft that's given (any_outside.tests).

So the thinning, the freezes, a bird's cruising speed and its tracker's usual wait all go by its race alone, from the release to its first position at home. The other rows have only these uses:
- Those in the baskets show the release, and those at home show the loft. If they move either one, it's a different race.
- They can show that a position in the race is wild. So a leap to the loft can be taken for wild if the bird is next heard over 400 m from there, and a stop that scatters before it is then believed.
- A silence or a freeze that runs on into the race counts from when it began. So a first position in the race can be a repeat, and a short first wait can be a dropout. A freeze that's wholly outside the race isn't looked for, and gets no note.

Known limits:
- A wrong position that a pigeon could have flown to and from is believed.
- A time whose date has its year first and whose hour has one digit, such as `2026-06-14 8:00:00`, can't be read, in a row or on the sheet.
- Of several files that can't be read, only the last is named.
- A file with no header is read in the layout of the one before it, so the order of the files can decide whether its rows are skipped. The note then gives a line of the joined text, and names neither the file nor the bird.
- A comment such as `# low battery` in a tracker's file is taken for the name of the bird in the rows below it.
- One blank ring in a bird's rows makes a second bird, with no note.
- Adding a corrected file doesn't replace the old one, so that makes two birds too.
- A record with no time zone is taken to be on the same clock as one that has a zone, so Belgian time beside UTC puts a bird two hours behind, with no note.
- A race of about 6 MB, such as 12 birds for 3 hours at a position a second, isn't kept. The page says so, and on the next visit it opens the race before as "Your race".

## The release

If most birds sit on for 5 minutes after the release, whether it was given or found, a note puts it in doubt.

### With a release time

The release time is written like a time in the records, on their clock, with its date if they have dates. It's believed, and the race starts then.

**Nothing recorded more than 10 minutes before a given release changes any figure,** except that such a row may set the records' time zone.
- Only tested, with generated early rows under any bird's name, up to 3,000 km off (any_ride.tests). So are the place and the refusals below (release_time_edges.tests).

So the ride, the wait and an earlier race can stay in, and get no note. A record that only has such rows is left out, and counts toward no limit.

For the place, each bird gives its last position in the 10 minutes up to that time, both ends included, or failing that its first in the minute after. The place is the median of their latitudes and the median of their longitudes. Of an even number, that's halfway between the middle two.

The records are refused if no bird has such a position, or if more than half of those positions are over 1 km from the same bird's first in the 10 minutes. A bird that doesn't follow on from this release is left out, and the records are refused if that leaves none. A bird with no position after the release has no say in where the loft is.

Known limits:
- A wrong time is believed if most birds sat still before it, as when the lorry had stopped, or if their records begin then.
- The place goes by the positions that the chart keeps. With one or two birds, a stray that isn't wild moves it, and so does a tracker that was left at home.
- A tracker with no position in the 10 minutes is taken to have been silent, so it has a dropout until its first position, however soon that comes. So don't trim the rows to the release.
- Birds that share a name are told apart only by their rows from the 10 minutes on.

### Without one

The release is then the last position before any bird has left. Its place is where the trackers last sat in the baskets, or for a record with no wait, where that starts. Of those, it's the one furthest from the loft, leaving out records that began once another bird was racing.

**The wait in the baskets is no part of the race, and no time after the first bird has flown off is cut from it.** This is only tested, within the limits below, on generated waits whose true release is known:
- Up to three birds stray, lap the baskets and come back (any_wait.tests).
- Up to 60 trackers scatter by up to 20 m and report out of step, and the birds head straight home. The race keeps every bird, and starts at most 12 seconds late (any_basket.tests).
- One tracker wakes late, opens far off, or stays astray (any_odd_one.tests).
- Two to five records are trimmed to the release, and the birds perch nearby (any_perch.tests).

A tracker that's over 100 m from where it sat has left, unless it stays within 300 m and is seen sitting at the baskets again before any bird has left. Sitting is the same as a [rest](#rests-and-circles) before any are joined, so a pass overhead isn't sitting, and neither is a dropout.

If there are two or more records, all of them open within 100 m of one spot, and no tracker is ever seen sitting there, that spot is the place of the release. So rows can be trimmed to the release, and a perch that follows is part of the race. The spot is the middle of the records' first positions, and the distance is measured from the one that's furthest from the loft.

Otherwise the baskets are the spot where most trackers were seen, give or take 100 m. If several spots tie, it's the one where they sat last, unless they only gathered there after sitting longer at another. Then it's a perch that they flew to. A record's first positions are passed over, however far off, if within 5 minutes it stops where the others start.

Known limits:
- A stray that isn't followed by a minute's sitting is taken for the departure, as in the last minute or two of the wait, or just before a tracker dies. A stray of over 300 m can be too, however long before the release. The race then starts at the last position before that stray, or before any others that overlap it. If a record opens with that stray, it can move the place too.
- A tracker that scatters by over 20 m all the time may never be seen sitting, and then any stray of its own is taken for the departure.
- Birds that really flew, but stayed within 300 m and all sat at the baskets again, are taken to have strayed. So is a whole team that perches together within 300 m for longer than it was recorded in the baskets. The race then starts late. In trimmed records that can happen to a lone bird, or if a tracker sits at the release, then or later.
- A tracker that's up to 300 m behind the baskets for its whole wait moves the place that far. One that's further behind, and never seen at the baskets, can set the time too.
- Trackers that all open at the same wrong spot are believed, if none of them sits there, or if they stay there for most of the wait. The race then starts early.
- A takeoff falls between two positions, so it's worked back from how far out the bird was first seen. If the first bird stays near the baskets, and the others sit on, the race can start up to one of its tracker's waits late. If its tracker is silent then, the race starts as late as that bird could have left.

## Home, and the end of the race

Unless the loft is given, it's where most records end. In a tie it's the end of the longest journey, and the page says that it guessed. *Home* is 200 to 300 m from the loft, and a bird's race ends with its first position that near.

**A race ends 96 hours after the release.** A position at exactly that time is in the race, and a later one is left out.
- Proved: the chart has no position after that (`Race`).
- Only tested: that the positions up to then are kept, and how a straggler is shown (any_straggler.tests).

A bird that isn't home by then is shown like any bird whose record ends there. The silence that follows is neither a rest nor a dropout, and repeats just before it are set aside. A bird with no position after the release and within the 96 hours is left out, and the records are refused only if that leaves no bird.

**What one tracker sends after the 96 hours never costs the other birds their chart.**
- Only tested, within the limits below, with generated late positions up to 10,000 km off (any_straggler.tests).

The loft is found from the whole records, since a straggler's last position still shows where home is. So a late position can win a tie. Only if that loft would get the records refused, and there are other birds, is it found from the positions in the race. Late positions have no part in finding the release, or in telling whether the ride was left in. A record that has no others doesn't count toward the 60 birds.

Known limits:
- A bird that's silent for a long time, and is next heard at the loft, gets a time home that's only an estimate, and can be hours before it was seen there.
- Trackers that are driven off after the race, as to the club, move a loft that isn't given, with no note unless there are clockings.
- Over 120 records are always refused.
- A release that has to be found is the start that's furthest out, which may be that of a tracker that's first heard the next week. So if at least half of the records are of a race that had ended by then, and aren't seen in the later one, the earlier race is drawn. With one record of each week, that's the earlier, whichever was meant.

## Dropouts

A *dropout* is a wait between two positions that's over the tracker's *dropout limit*. That's 1.5 times its median wait, kept between 1 and 6 minutes. A *frozen* tracker repeats a position while its bird flies on, and that's a dropout too.

**A tracker dropout is never called a rest.**
- Proved: the dropouts are exactly the waits that are over the limit, and no rest overlaps one (`Track`).
- Proved: no second of a dropout counts as that bird's resting or wandering. Its diary has all of its rests and dropouts, and no others (`Track.spent`, `diary`).
- Proved: until a bird is home, the replay has it landed just in its rests, and without a signal just in its dropouts or outside its record (`Track.sighting`, `status_at`).
- Only tested, on generated flights: noticing a freeze, and how long a tracker had been silent by the release (any_freeze.tests, any_silence.tests, any_ride.tests).

Positions that repeat, to within 3 m from one to the next, are set aside as frozen if the bird could have flown on. That's so in any of these cases:
- The next position is a leap, at over 1.5 times the bird's cruising speed.
- It turns up, even after a silence, at least four fifths as far on as if it had never stopped.
- After a silence, it turns up sitting somewhere else, or its record ends there, or it's home.
- The repeats last until its record ends, short of home. A note then says that it may have landed.

If none of those holds, but a silence follows, the last repeats are still set aside if they leave the bird too little time to get on at its cruising speed. A stop that scatters by more than 3 m is set aside only if a lasting leap follows, which either makes up four fifths of the stop or is more than a pigeon can fly.

Known limits:
- If most of a tracker's waits are dropouts, a silence of up to 6 minutes passes for a regular wait, and is a rest if it ends where it began.
- A freeze is shown as a rest if its bird made little headway meanwhile, even if it ends in a silence. That looks just like a bird that sits still. A tracker is believed too if it jumps about at the start of its race, and then stops within 300 m of all its positions in it so far.
- A real rest whose positions repeat can be shown as a dropout, as when a wild position follows it, or a silence of over four times its length. So can a rest that scatters, if short flights are half of the bird's hops in the air, since those then set its cruising speed. The brief says "never", so the doubt goes that way.
- So a tracker that holds still on the roof can lose the whole stop to one sudden stray, hop or missing row. A note then says that it froze, and the time goes under slower flying.
- A tracker that reports in bursts, or less often while its bird sits, can have dropouts in place of its rests.

## Rests and circles

A *rest* is a minute or more of positions that stay put, with no dropout. Each is within 40 m of the last, plus 15 m a minute.

A tracker that strays, or a hop to the next roof, would split one stop into several rests. So two rests that follow each other are *joined* if all of these hold:
- The second begins at most 4 minutes after the first ends.
- From the end of the first to the start of the second, the bird stayed within 300 m of where the first ended.
- There's no dropout between them.

They're then one rest, with one marker and one line in the diary. The time between counts as resting, for the leader too, so the bird is in no flock then, and isn't circling. Three or more rests join in the same way, each with the one before it.

**One stop is one rest, and a bird that really flies off between two rests still has both.**
- Proved: the rests are exactly those above, joined just if they meet the three conditions (`Track`, `join_rests`). No circling is found within a rest (`find_circling`).
- Proved: if a position between two rests is over 300 m from where the first ended, the first still ends there and the second still begins where it did (`flight_is_no_rest`).
- Only tested: the marker and the diary's line, and that strays and short flights aren't set aside as faults (one_stop.tests, any_stop.tests).

Known limits:
- With over 20 m of scatter, a sitting bird can count as flying, and some of its rest goes under wandering and slower flying. So does a stray at either end of a stop, since only rests are joined.
- A quick flight that's out and back between two positions isn't seen, and the rests are joined. That can happen even if the records show the flight, since they're thinned. Laps that stay within the 300 m count as resting.
- A stray that's set aside as wild, or that looks like the leap after a freeze, can leave a dropout, which splits the stop.
- One missing row can be a dropout, and so split a stop too.
- Laps that take about as long as the tracker's wait can be shown as a rest, and a tracker that jumps 50 m to and fro on a roof as circling.
- Wide circles get no marker if the tracker reports often, as with laps of 2 minutes and a position every 20 seconds or less. They still count as wandering.

## Gaps and lost time

| Word | Meaning |
|-|-|
| Distance | How much nearer the loft a bird is than the release was. |
| Leader | Whichever bird got that far first. Of birds that are level, it's the one that's listed first. |
| Pacemaker | The bird whose time stands for the leader's over each 100 m. It's the first to get there, unless that was over 15 seconds behind at the start of them. Then it's the one that led before. |
| Resting | The time in a bird's rests. |
| Wandering | The share of its recorded flight that brought it no nearer home than it had been. That includes circling. |
| Slower flying | What's left of its lost time, including any that was lost in a dropout. |

**The three kinds of lost time add up to the measured gap.**
- Proved: for any bird and any two cursors, the three add up exactly to the change in its gap between them. If its record doesn't reach the second cursor, they stop at the furthest point that it did reach (`account_for`).
- Proved: a bird's time at each 100 m is when it first got that far, to the nearest second (`Bird.new`). That goes by its positions, so a bird that passes over the loft between two of them isn't timed there, though with a quicker tracker it would be home.
- Proved: its gap there is the time since the first bird did. So no gap is negative, and every gap is 0 at the release (`Standings`).
- Proved: its resting and wandering are as above, the wandering to within a second, and no second counts twice (`Track.spent`).
- Proved: what it loses to either is its own time less the pacemakers', so it can be negative (`Standings.loss`).
- Only tested: the speeds, and the sentence that says where it lost most.

**The gaps and the times home follow from the birds' positions alone, and so do the rests and the lost time.** So joining rests changes no gap or time home, and [moving on together](#splits-and-reunions) changes none of them.
- Proved (`Track.new`, `Bird.new`, `Standings`).

**A bird that leads all the way loses nothing, not even to silence.**
- Proved, between any two cursors, if it's the leader at every 100 m (`Standings.loss`, `Standings.lost_in_silence`).

### What a silence accounts for

The page says how much of a bird's slower flying went in its dropouts, from just before each to just after. If that's a loss, what it won back between the cursors where only the leader was silent is taken off, but not past 0:00. The sentence on where it lost most goes by that figure. For any bird but the leader, it's only tested (shared_silence.tests, any_night.tests).

Known limits:
- It goes by whole lengths of 100 m, so a few seconds of plain slower flying count with each silence.
- The leader here is the pacemaker, and is silent after its record ends too. So what a bird wins back there is taken off as well.
- Birds that sleep at different distances only cancel out if the cursors take in both.
- Time that's won back elsewhere by faster flying isn't taken off, so the figure can be more than all of the slower flying.

### A record that ends short of home

Beyond the end of the leader's record, the gaps are to the next bird, so they shrink. A record *ends ahead* if it ends short of home, and the first bird to get further reached that distance over a minute after the record ended. A note then gives its bird and distance, and says why the gaps shrink there. While the cursors take in the 100 m beyond, the lost time of any bird that flew them says so too.

**No bird is said to have kept pace, or closed in, just because a record ends ahead of it.**
- Proved: the records that end ahead are just those above (`Standings.ends_ahead`). A bird's account lists just those whose next 100 m it flew between the cursors, and if there's one, it isn't said to have kept pace or closed in (`account_for`, `Account.verdict`).
- Only tested: the note, and showing the warning (lost_leader.tests, any_dead_tracker.tests).

Known limits:
- The figures stand, so the next bird wins back its whole gap there. The team's table has no warning but the note.
- A record's distance is the last 100 m that it reached, and it ends at the last position that the chart keeps. So a tracker that repeats itself to the end counts as ending where the repeats began.
- There's no warning for a minute or less, or if the leader was still seen when the next bird came by, or if no bird got further.
- A last stop isn't counted, so a bird that lands and is never seen to go on has lost nothing by it, and may be said to have kept pace.

## Flocks

Two birds *fly together* if they come within 150 m in the air, and stay in the air within 300 m for 3 minutes or more. "In the air" means outside any rest or dropout. A *flock* is the birds that fly together, or are linked by others that do. Flocks are worked out every 15 seconds, and stand until the next time.

**A bird belongs to at most one flock at a time.**
- Proved: no two flocks of one moment share a bird, and each has at least two different birds (`Grouping`, `Flocking.at`). The replay puts each bird in just one group, and a flock's flying birds in the same one (`parties_at`).
- Only tested: drawing the braid from those flocks.

**A brief crossing of paths never makes a flock, and neither does moving on together.**
- Proved: two birds share a flock just when they fly together, or are linked by others that do. So a crossing can't join two flocks either (`Race`, `Flocking`, `status_at`).

## Splits and reunions

Each split and each meeting has a marker, and a line in the diaries on both sides. A meeting is a *reunion* if some birds on different sides have shared a flock before, and otherwise a *first meeting*. A dropout, or the end of a record, is neither a split nor a meeting. Markers that would cover each other are moved up or down, if there's room.

Birds on the ground are in no flock, so a stop has rules of its own. Here two landings or two takeoffs are *close* if they're within 300 m of each other, and no longer apart than the longer of the birds' dropout limits. The *approach* and the *takeoff* each last as long as that limit.
- Two birds *land together* if they came in one flock, and their landings are close.
- They *leave together* if their takeoffs are close, and they fly on in one flock.
- Birds that landed together *move on together* if their takeoffs are close, so are their next landings, and they're never seen over 300 m apart between the takeoff and the approach. That takeoff counts from the later end of a rest, and that approach up to the earlier start of one. If they overlap, there's nothing to check, and if they just meet, that moment is checked.

Birds that move on together count as having left one stop together and landed together at the next, so they may move on again. The flight can be of any length, and they needn't be a flock in it.

**A stop never parts birds that land and leave together, nor does the way to the next if they move on together.** That includes the approach and the takeoff.
- Only tested, on generated stops and flights of 450 m to 6 km between them. The trackers report every 10 seconds to 2 minutes, out of step, and one may have dropouts or die (any_shared_stop.tests).
- Flights that stay near the roof are generated too, and moving on together is compared with a plain model for birds with no dropouts (meetings.tests).

They still part from a bird that flies on, or that stays behind. Birds that land together and don't leave together part once, when the first leaves. Birds that leave together and didn't land together meet as they fly on.

Known limits:
- It's enough to be in one flock at some time in the approach or the takeoff, so a real split that close to a shared landing isn't marked. Birds that take longer to become a flock still leave together, if they stay within 300 m and do so in 3 more minutes.
- Birds that move on by different ways don't part if they're only apart in the takeoff and the approach. With a position a minute, that's all of a flight of under 3 minutes.
- To move on together, both birds need a rest at the next stop. So they can part if it's too short for one of the trackers to show, or if a hop of about 300 m is joined into one bird's rest and not the other's.
- Birds are together through others, as in a flock. So two that land too far apart don't part if a third landed together with each.
- If several birds leave together, they all part from those that stay when the first of them leaves.
- Birds that sit on in the baskets didn't land together. So they have a first meeting if they leave together, and they don't move on together.
- A dropout on the spot ends a bird's rest but not its stop, while the bird is only seen within 300 m of where the rest ended. One that leaves too little flight for a flock is passed over if the birds aren't seen apart. Birds that are home before they could be a flock don't part either.
- A dropout that hides a landing or a takeoff counts for any time in it. If both birds' are hidden as they move on, the takeoff counts from the end of the silence that ends first, and the approach from the start of the one that starts last.
- So a dropout can hide a real split or reunion, as when one bird leaves, or flies off and comes back, while the other's tracker is silent. And if a tracker misses a whole stop, the other bird's approach or takeoff can look like one.
- One missing row can be enough to hide a split. It can also make one, if it's that of the bird that links two others in a flock.
- With a position every 3 minutes, out of step, birds that get home together can be shown to part in the last kilometer, and one to lose time there.

## The race sheet and the result

The sheet has the [release time](#with-a-release-time), your distance and your clockings, and each is optional. They're kept with the records, and **Clear** empties them too. A release time or a distance that can't be read is refused, with an example. Of the invented races, Noyon has a sheet.

The distance is your official one, in whole meters from 1000 to 2000000, written in digits alone. If it's empty, the result uses the chart's, to the nearest meter. If it differs from that by over 2% of the chart's, a note gives both.

The clockings have a line for each bird, such as `Dozy, 08:25:20`, with the records' separators and forms of time.
- A time with no date is on the day of the release.
- A clocking or a release time that gives its own zone is put on the records' clock, though a release time's zone is ignored if the very first row has none.
- A name matches the one on the chart, ignoring capitals. If that fits two birds, it's the one that's spelled exactly so, or else the first. A bird's earliest clocking counts.
- A line that can't be read, or isn't after the release and within the 96 hours, is skipped, with a note that gives its number.

With at least one clocking, the table **Result** lists the birds. A clocked name that isn't on the chart is ranked too, and marked "no record". Birds without a clocking come last, with dashes.

| Column | Meaning |
|-|-|
| Rank | Birds clocked in the same second share one, and the next is skipped. They're in the chart's order, and then come any with no record. |
| Clocked | The clocking, to the second. A fraction is dropped. |
| Speed | The distance over the minutes from release to clocking, in m/min to two decimals, with halves rounded up. |
| Behind | The time since the first clocking. |
| At the loft | The time from getting home on the chart to the clocking. It's a dash if the bird isn't home on the chart, got there during a dropout, or was clocked before it got there. |

A note names a bird that was clocked before getting home, but only if that was no later than its last position short of home. After that position it may have been home at any time.

**The distance and the clockings change no gap, lost time or flock.**
- Proved: adding the result to a race changes nothing else in it (`Race.add_result`).
- Only tested: that the two fields are used nowhere else.

**The result is in clocking order, and its figures are the ones above.**
- Proved: given the clockings and a distance, each clocked bird is listed once, in that order, with its rank, speed and time behind. A bird never has a worse rank or a lower speed than one that was clocked after it (`rank`).
- Proved: the time at the loft is as in the table, and is never negative. A bird that's home, and has no such time, counts as clocked too soon just if that was no later than its next-to-last position (`time_at_loft`).
- Only tested: that its last position is its first at home. So are reading the sheet, matching names, picking the earliest clocking and the distance, listing the birds without a clocking, and the notes.

Known limits:
- The time at the loft includes flying the last 200 to 300 m.
- It can be short by up to one of the tracker's waits, since a bird may have landed well before its first position at home. So a bird that's rightly clocked can have a dash.
- Getting home is rounded to the second, which may be that of the last position short of home. A bird that's clocked in that very second has 0:00 at the loft, and no note.
- A bird that isn't home on the chart is never named as clocked too soon, however early its clocking.
- The clock and the trackers are taken to agree. So records in UTC with clockings in Belgian time give low speeds and two hours at the loft, with no note.
- A clocking by ring number matches no bird that also has a name.
- No hours of darkness are taken off.
- With no release time, the speeds count from the release that was found, which may not be the official one.
- If the records have no dates, the day of the release isn't known. So a clocking with a date is skipped, and there's no way to give one on a later day.

## The code

    stet test           # runs the tests, some of which need Chromium
    stet prove          # proves the claims
    stet release        # writes the site to site/dist

All of it is in site/src. Start at `Race.from_text` and `Race.new` in race.stet, which take a race through these steps. None of them has a var or a view.

| Step | Where |
|-|-|
| Read the rows and the sheet | input/records.stet and input/sheet.stet |
| Clean each record, in three stages | input/entries.stet |
| Find the release and the loft, or refuse the records | input/course_search.stet and input/refusal.stet |
| Make the birds | starters.stet |
| Find their rests, flocks, meetings and gaps | rules/, which has most of the claims |
| Word the notes, and add the result | notes.stet and result.stet |

invented/ flies the invented races, and drawing/ turns a race into coordinates. state.stet, cursors.stet, replay.stet and saved.stet hold the state, and app.stet and views/ have the markup.

The proofs end at each bird's figures (account.stet), its diary's entries (events.stet) and the replay's lists (scene.stet). They don't rule out an error that stops the analysis. That a bird's positions are in order and begin at the release is checked each time that a race is opened.

A module's own tests are beside it, and the others are in tests/:
- tests/cases/ has worked cases, a subject to a file.
- tests/generated/ has the any_ files, which generate their races.
- tests/helpers/ has what the tests share. page.tests works the page and reads its text, and readback.tests reads its drawings. short_race.tests is the race of 22.2 km that most cases start from, and hand_race.tests one whose figures, lines and markers were worked out by hand.

The page uses Stet's look, data table, range slider, dialog, uploads, tooltips and icons. These parts were left:
- extra/zoomable scales a whole picture, where this chart has to redraw its axes and braids.
- widgets/tabs suits a few panels. The races and birds change the whole page, so they're buttons.
- extra/code_view's field is for editing code, and records are pasted by the thousand lines.
