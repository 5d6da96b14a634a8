# Pigeon Race Flock Chart

A web page that shows a fancier where his slower pigeons lose their minutes. It draws each bird's gap to the leader along the way home, braids together the lines of birds in a flock, and marks where they split, were reunited, circled or landed. It has no server, and records stay in the browser.

It's written in Stet, whose pages are experimental. It has only been tried in Chromium, and only with made-up records.

    stet run --watch    # serves it at http://127.0.0.1:8080
    stet test           # runs the tests, some of which need Chromium
    stet prove          # proves the claims
    stet release        # writes the site to site/dist

## Using it

1. Open one of the three invented races, or press **Paste your race** and paste or drop CSV rows such as `Vosje, 08:15:30, 49.58610, 3.00420`. The dialog lists the other layouts that it reads. It also takes [your race sheet](#the-race-sheet): the release time, your distance and your clockings.
2. Choose a bird, and drag the two cursors. Its lost time between them is divided into resting, wandering and slower flying. The table does the same for the whole team.
3. Click a marker, or a moment in the bird's diary, to put the cursors around it. You can also zoom to the cursors, or replay the race.

The birds have to be released together and fly to one loft. A race can have up to 60 birds and 2,000 km, and [ends after 4 days](#the-end-of-the-race). The last one that was pasted is kept for the next visit, if the browser has room.

Birds that share a name are told apart by their rings. Two files with one name are one bird if they follow each other or have the same rows where they overlap, and otherwise they're two. Notes above the chart say what was left out, such as a second race, and when the loft or the release is in doubt.

## The rules, and how they're checked

These hold for all of the rules:
- **The proofs are about the positions that the chart keeps, and not the rows that were pasted.** First the rows are read, thinned to about one in 10 seconds, cleared of wild and frozen positions, and put on a flat map. Each bird is also given a position at the release. All of that is only tested, and so is finding the release and the loft.
- Between two positions, a bird is taken to have gone straight, at a steady speed. "In the air" means that it isn't in a rest or a dropout, so a sitting bird whose tracker scatters heavily can count as flying.
- The proofs end at each bird's figures, its diary's entries and the replay's lists. Wording and drawing those is only tested, and so is finding the circles. The page tests compare the figures, lines and markers with a race that was worked out by hand (site/src/tests/helpers/hand_race.tests).
- The proofs don't rule out an error that stops the analysis. That a bird's positions are in order and begin at the release is checked each time that a race is opened.

[REVIEWS.md](REVIEWS.md) has the known bugs, which are all in parts that are only tested.

**A bird belongs to at most one flock at a time.**
- Proved: no two flocks of one moment share a bird, and each has at least two different birds (`Grouping`). Flocks are worked out every 15 seconds, and stand until the next time (`Flocking.at`). The replay puts each bird in just one group, and a flock's flying birds in the same one (`parties_at`).
- Only tested: drawing the braid from those flocks.

**A brief crossing of paths never makes a flock.**
- Two birds *fly together* if they come within 150 m in the air, and stay in the air within 300 m for 3 minutes or more. That's checked every 15 seconds.
- Proved: two birds share a flock just when they fly together, or are linked by others that do. So a crossing can't join two flocks either (`Race`, `Flocking`, `status_at`).
- Proved: until a bird is home, the replay has it landed just in its rests, and without a signal just in its dropouts or outside its record (`Track.sighting`, `status_at`).
- Only tested: the splits and reunions.

**A stop never parts birds that land and leave together.**
- Only tested, as are the splits and reunions under [Birds that share a stop](#birds-that-share-a-stop). The generated birds have trackers that report every 10 seconds to 2 minutes, out of step, and one may have dropouts or die (site/src/tests/generated/any_shared_stop.tests).

**Birds that land together, and then move on together, never part on the way.**
- Only tested, on generated flights of 450 m to 6 km from roof to roof, with trackers as above and dropouts in one of them (site/src/tests/generated/any_shared_stop.tests). Flights that stay near the roof are generated too, and the three conditions under [Moving on together](#moving-on-together) are compared with a plain model for birds with no dropouts (site/src/rules/meetings.tests).

**Moving on together makes no flock, and changes no gap, rest or lost time.**
- Proved: the flocks are just those of birds that fly together, as above (`Race`). The gaps, rests and lost time follow from the birds' positions alone (`Standings`, `Track`).

**The three kinds of lost time add up to the measured gap.**
- Proved: for any bird and any two cursors, the three add up exactly to the change in its gap between them. If its record doesn't reach the second cursor, they stop at the furthest point that it did reach, so a last stop there isn't counted (`account_for`).
- Proved: a bird's time at each 100 m is when it first got that far, to the nearest second (`Bird.new`). Its gap there is the time since the first bird did. So no gap is negative, and every gap is 0 at the release (`Standings`).
- Proved: a bird's resting is the time in its rests. Its wandering is the share of its recorded flight that brought it no nearer home than it had been, to within a second. No second counts twice (`Track.spent`).
- Proved: what it loses to resting or wandering is its own time less the [pacemakers'](#what-the-words-mean-here), and slower flying is what's left. A bird that leads all the way loses nothing (`Standings.loss`).
- Only tested: the speeds, and the sentence that says where it lost most.

**A bird that leads all the way loses nothing to silence.**
- Proved: between any two cursors, if it's the leader at every 100 m (`Standings.lost_in_silence`). Of birds that are level, only the one that's listed first is the leader.
- Only tested: the figure for any other bird, as under [What a silence accounts for](#what-a-silence-accounts-for) (site/src/tests/cases/shared_silence.tests, site/src/tests/generated/any_night.tests).

**No bird is said to have kept pace, or closed in, just because the record of one ahead of it ends.**
- Proved: a record *ends ahead* just if it meets the condition under [A record that ends ahead](#a-record-that-ends-ahead) (`Standings.ends_ahead`). A bird's account lists just those whose next 100 m it flew between the cursors, and if there's one, it isn't said to have kept pace or closed in (`account_for`, `Account.verdict`).
- Only tested: the note, and showing the warning (site/src/tests/cases/lost_leader.tests, site/src/tests/generated/any_dead_tracker.tests).

**A tracker dropout is never called a rest.**
- This is proved for a tracker that goes silent, and only tested for one that freezes and repeats its last position.
- Proved: the dropouts are exactly the waits that are over [the tracker's limit](#what-the-words-mean-here). The rests are exactly the stops of a minute or more in which it kept reporting, with the time between those that are joined. No rest overlaps a dropout (`Track`).
- Proved: no second of a dropout counts as that bird's resting or wandering, and the replay never has it landed then. Its diary has all of its rests and dropouts, and no others (`Track.spent`, `status_at`, `diary`).
- Only tested, on generated flights: noticing a freeze, and how long a tracker had been silent by the release (site/src/tests/generated/any_freeze.tests, site/src/tests/generated/any_silence.tests, site/src/tests/generated/any_ride.tests). A freeze that's missed is shown as a rest, and a rest that's taken for a freeze is shown as a dropout. See [Noticing a frozen tracker](#noticing-a-frozen-tracker).
- The limit is 1.5 times the tracker's usual wait in the race. So if most of its waits are dropouts, a silence of up to 6 minutes passes for a regular wait, and is a rest if it ends where it began.

**What a tracker sends in the baskets, or once its bird is home, changes no rest or dropout.**
- Those rows still show the release, the loft, wild positions, and a silence or a freeze that runs on into the race. See [Noticing a frozen tracker](#noticing-a-frozen-tracker).
- Only tested, on generated flights with and without such rows, to a loft that's given (site/src/tests/generated/any_outside.tests).

**One stop is one rest, and a bird that really flies off between two rests still has both.**
- Proved: two rests that follow each other are joined just if they meet the conditions under [Joining rests](#joining-rests), and nothing else is added to a rest (`Track`, `join_rests`). No circling is found within a rest (`find_circling`).
- Proved: if a position between them is over 300 m from where the first ended, the first still ends there and the second still begins where it did (`flight_is_no_rest`). A quick flight that goes little further than that can be lost in the thinning, and the rests are then joined.
- Only tested: that a stop has one marker and one line in the diary, and that strays and short flights aren't set aside as faults (site/src/tests/cases/one_stop.tests, site/src/tests/generated/any_stop.tests). That last part can fail if the tracker repeats itself on the roof. A sudden stray then looks like the end of a freeze, and the rest before it is shown as a dropout.

**Joining rests changes no bird's gap, or its time home.**
- Proved: joining leaves a bird's positions as they were, and its times and gaps follow from the birds' positions alone (`Track.new`, `Bird.new`, `Standings.gap`).

**The wait in the baskets is no part of the race, and no time after the first bird has flown off is cut from it.**
- This is about a release that has to be found. A release time that's given is believed.
- Only tested, on generated waits whose true release is known. It holds within the limits under [Finding the release](#finding-the-release).
  - Up to three birds stray, lap the baskets and come back (site/src/tests/generated/any_wait.tests).
  - Up to 60 trackers scatter by up to 20 m and report out of step, and the birds head straight home. The race keeps every bird, and starts at most 12 seconds late (site/src/tests/generated/any_basket.tests). This test and the first allow for trackers that all open at the same wrong spot.
  - One tracker wakes late, opens far off, or stays astray (site/src/tests/generated/any_odd_one.tests).
  - Two to five records are trimmed to the release, and the birds perch nearby (site/src/tests/generated/any_perch.tests).

**A race ends 96 hours after the release, and no bird is cut short or left out without a note that names it.**
- Proved: the chart has no position after that (`Race`).
- Only tested: that the positions up to then are kept, that a straggler is shown like a bird whose record ends there, and the notes (site/src/tests/generated/any_straggler.tests).

**What one tracker sends after the 4 days never costs the other birds their chart.**
- Only tested, with generated late positions up to 10,000 km off (site/src/tests/generated/any_straggler.tests). The rule holds within the limits under [The end of the race](#the-end-of-the-race).

**Nothing recorded more than 10 minutes before a given release changes any figure.**
- Only tested, with generated early rows under any bird's name, up to 3,000 km off (site/src/tests/generated/any_ride.tests). The one exception is that an early row may set the records' time zone. The place of the release and its refusals are only tested too (site/src/tests/cases/release_time_edges.tests).

**The distance and the clockings change no gap, lost time or flock.**
- Proved: adding the result to a race changes nothing else in it (`Race.add_result`). That the two fields are used nowhere else is only tested.

**The result is in clocking order, and its figures are the ones under [The clockings and the result](#the-clockings-and-the-result).**
- Proved: given the clockings and a distance, each clocked bird is listed once, in that order, with its rank, speed and time behind. A bird never has a worse rank or a lower speed than one that was clocked after it (`rank`).
- Proved: a bird has a time at the loft just if it's home on the chart, its record doesn't end with a dropout, and it wasn't clocked before it got home. That time runs from getting home to the clocking, and is never negative (`time_at_loft`).
- Proved: a bird that's home, and has no time at the loft, counts as clocked too soon just if that was no later than its next-to-last position. A bird that never gets home on the chart isn't checked, however early its clocking (`time_at_loft`).
- Only tested: that the next-to-last position is the last one short of home. So are reading the sheet, matching names, picking the earliest clocking and the distance, listing the birds without a clocking, and the notes.

## What the words mean here

The brief leaves these open.

| Word | Meaning |
|-|-|
| Distance | How much nearer the loft a bird is than the release was. It's timed when it first reaches each 100 m. |
| Leader | Whichever bird got that far first. Each kind of lost time is counted against the leader's, so it can be negative. |
| Pacemaker | The bird whose time stands for the leader's over each 100 m. It's the first to get there, unless that was over 15 seconds behind at the start of them. Then it's the one that led before. |
| Release | The [release time](#the-release-time), if it's given. Otherwise it's the last fix before any bird has left. Its place is where the trackers last sat in the baskets, or for a record with no wait, where that starts. Of those, it's the one furthest from the loft, leaving out records that began once another bird was racing. See [Finding the release](#finding-the-release). |
| Home | 200 to 300 m from the loft. Unless the loft is given, it's where most records end. In a tie it's the end of the longest journey, and the page says that it guessed. |
| Flock | Birds in the air that came within 150 m, and stayed within 300 m for 3 minutes. |
| Reunion | A meeting in which some birds on different sides have shared a flock before. For those on the ground, see [Birds that share a stop](#birds-that-share-a-stop). |
| Rest | A minute or more of regular fixes that stay put, each within 40 m of the last, plus 15 m a minute. That's no wider for a tracker that scatters heavily, so with over 20 m of scatter, some of a rest can go under wandering and slower flying. Rests that are close together are [joined](#joining-rests). |
| Wandering | The share of recorded flight, outside its rests, that brought a bird no nearer home than it had been. That includes circling. |
| Dropout | A wait of over 1.5 times the tracker's median one in the race, with that limit kept between 1 and 6 minutes. The three kinds have to add up, so time lost in one goes under slower flying, and the page says [how much that is](#what-a-silence-accounts-for). |
| Wild position | One that's set aside so that the rest could be flown at 55 m/s. As few go as possible, so a wrong position that a pigeon could have flown to and from is believed. |
| Frozen tracker | One that repeats a position while the bird flies on. That's a dropout too. See [Noticing a frozen tracker](#noticing-a-frozen-tracker). |

## A record that ends ahead

Beyond the end of the leader's record, the gaps are to the next bird, so they shrink. Nobody knows what the leader did, and the figures stand. **If a record ends short of home, and the first bird to get further reached that distance over a minute after the record ended, a note gives the record's bird and distance.** It says that gaps shrink there only because the record ends. While the cursors take in the 100 m beyond, the lost time of any bird that flew them says so too, and never that it kept pace or closed in.

Its limits:
- A record's distance is the last 100 m that it reached, and it ends at the last position that the chart keeps. So a tracker that repeats itself to the end counts as ending where the repeats began.
- There's no warning for a minute or less, or if the leader was still seen when the next bird came by, or if no bird got further.
- The team's table has the same figures, with no warning but the note.

## What a silence accounts for

**A silence is counted against the leader's.** Between the cursors, it accounts for the bird's slower flying from just before each of its dropouts to just after. If that's a loss, what it won back in all where only the leader was silent is taken off, but not past 0:00. The sentence on where it lost most goes by that figure.

Its limits:
- It goes by whole lengths of 100 m, so a few seconds of plain slower flying count with each silence.
- The leader is the pacemaker, and is silent after its record ends too. So what a bird wins back there is taken off as well.
- Birds that sleep at different distances only cancel out if the cursors take in both.
- Time that's won back elsewhere by faster flying isn't taken off, so the figure can be more than all of the slower flying.

## Joining rests

A tracker that strays, or a hop to the next roof, would split one stop into several rests. **So two rests of a bird that follow each other are joined if all of these hold:**
- The second begins at most 4 minutes after the first ends.
- From the end of the first to the start of the second, the bird stayed within 300 m of where the first ended.
- There's no dropout between them. Nobody knows where the bird went in one, and a dropout is never called a rest.

They're then one rest, from the start of the first to the end of the second, with one marker and one line in the diary. The time between counts as resting, for the leader too. During it the bird is landed, so it's in no flock, and isn't marked as circling. Three or more rests join in the same way, each with the one before it.

Its limits:
- Only rests are joined, so a stray at either end of a stop still goes under wandering and slower flying.
- It goes by the positions that the chart uses. A flight that's out and back between two of them isn't seen, and laps that stay within the 300 m count as resting.
- A stray that's set aside as wild, or that looks like the leap after a freeze, can leave a dropout. That still splits the stop.

## Birds that share a stop

Two birds *land together* if they came in one flock, and their rests begin within 300 m of each other, and no longer apart than the longer of their dropout limits. They *leave together* if their rests end as close as that, and they fly on in one flock. They needn't be a flock if they [move on together](#moving-on-together).
- **Birds that do both have no split and no reunion from that stop,** nor from its approach or takeoff. They still part from a bird that flies on.
- Birds that land together and don't leave together part once, when the first leaves.
- Birds that leave together and didn't land together are reunited as they fly on, or have a first meeting if they never shared a flock.

Each has its marker, and a line in both diaries. Markers that would cover each other are moved up or down, if there's room. A dropout, or the end of a record, is neither a split nor a reunion. None of this changes a flock, so birds on the ground are still in none.

Its limits:
- The approach and the takeoff each last as long as the longer limit, and it's enough to be in one flock at some time in them. So a real split that close to a shared landing isn't marked. Birds that take longer to become a flock still leave together, if they stay within 300 m and do so in 3 more minutes.
- Birds are together through others, as in a flock. So two that land too far apart don't part if a third landed together with each.
- If several birds leave together, they all part from those that stay when the first of them leaves.
- Birds that sit on in the baskets came in no flock, so they have a first meeting if they leave together.
- A dropout on the spot doesn't end a bird's stop here, though it ends its rest. That's so while the bird is only seen within 300 m of where the rest ended. One that hides a landing or a takeoff counts for any time in it, and one that leaves too little flight for a flock is passed over if the birds aren't seen apart. Birds that are home before they could be a flock don't part either.
- So a dropout can hide a real split or reunion, as when one bird leaves while the other's tracker is silent. And if a tracker misses a whole stop, the other bird's approach or takeoff can still look like one.

## Moving on together

A flock takes 3 minutes, and the next roof may be nearer than that. **So two birds that landed together *move on together* if all of these hold:**
- Their rests end within 300 m of each other, and no longer apart than the longer of their dropout limits.
- Their next rests begin as close as that.
- They're never seen over 300 m apart between the takeoff and the approach. The takeoff lasts until that limit after the later rest ended, and the approach starts that limit before the earlier of the next rests began. If those overlap, there's nothing to check, and if they just meet, that moment is checked.

They then count as having left the first stop together, and as having landed together at the next, so they may move on together again. If they don't leave the new stop together, they part once, when the first leaves it. They still part from a bird that stays behind. The flight can be of any length, and the chart and the replay show no flock unless there was one.

Its limits:
- Birds that go different ways only in the takeoff and the approach don't part. With a position a minute, that's all of a flight of under 3 minutes.
- Both birds need a rest at the next stop. So they can still part if it's too short for one of the trackers to show, or if a hop of about 300 m is [joined](#joining-rests) into one bird's rest and not the other's.
- Birds that sit on in the baskets didn't land together, so they don't move on together either.
- As at any stop, a dropout that hides a takeoff or a landing counts for any time in it. So a bird that flies off and comes back, while the other is silent on the roof, may have moved on with it. If both birds' are hidden, the takeoff counts from the end of the silence that ends first, and the approach from the start of the one that starts last.

## Noticing a frozen tracker

**Positions that repeat, to within 3 m from one to the next, are set aside if the bird could have flown on.** That's so in any of these cases:
- The next position is a leap, at over 1.5 times the bird's cruising speed.
- It turns up, even after a silence, at least four fifths as far on as if it had never stopped.
- After a silence, it turns up sitting somewhere else, or its record ends there, or it's home.
- The repeats last until its record ends, short of home. A note then says that it may have landed.

If none of those holds, but a silence follows, the last repeats are still set aside if they leave the bird too little time to get on at its cruising speed.

A stop that scatters more than that is set aside only if a lasting leap follows, which either makes up four fifths of the stop or is more than a pigeon can fly.

**All of that goes by the bird's race alone, from the release to its first position at home.** So do its cruising speed, its usual wait and the thinning. Other rows have only these uses:
- Those in the baskets show the release, and those at home show the loft. If they move either one, it's a different race.
- A position in the race is wild if the other rows show that it couldn't have been flown. So a leap to the loft can be taken for wild if the bird is next heard over 400 m from there, and a stop that scatters before it is then believed.
- A silence or a freeze that runs on into the race counts from when it began. So a first position in the race can be a repeat, and a short first wait can be a dropout. A freeze that's wholly outside the race isn't looked for, and gets no note.

The records can't always tell, so the rule has limits:
- A tracker that repeats itself is believed if its bird made little headway meanwhile, since that looks just like a bird that sits still. So is one that jumps about at the start of its race, and then stops within 300 m of all its positions in it so far.
- The other way round, a real rest whose positions repeat can be shown as a dropout, as when a wild position follows it, or a silence of over four times its length. So can a rest that scatters, if short flights are half of the bird's hops in the air, since those then set its cruising speed. The brief says "never", so the doubt goes that way.

## Finding the release

This only applies if no release time is given. What a tracker sends once its bird is home has no part in it, except to show the loft and wild positions.

Trackers may run in the baskets, and their positions stray. **A tracker that's over 100 m from where it sat has left, unless it stays within 300 m and is seen sitting at the baskets again before any bird has left.** Sitting is the same as a rest before any are joined: a minute or more of regular fixes that stay put. So a pass overhead isn't sitting, and neither is a dropout.

**If there are two or more records, all of them open within 100 m of one spot, and no tracker is ever seen sitting there, that spot is the place of the release.** So rows can be trimmed to the release, and a perch that follows is part of the race. The spot is the middle of the records' first positions, and the distance is measured from the one that's furthest from the loft.

Otherwise the baskets are the spot where most trackers were seen, give or take 100 m. If several spots tie, it's the one where they sat last, unless they only gathered there after sitting longer at another. Then it's a perch that they flew to. A record's first positions are passed over, however far off, if within 5 minutes it stops where the others start.

The records can't always tell a stray from a departure, so the rule has limits. Where they start the race early, the page warns of it if most birds then sit on for 5 minutes.
- A stray that isn't followed by a minute's sitting is taken for the departure, as in the last minute or two of the wait, or just before a tracker dies. The race then starts early, at the last fix before that stray, or before any others that overlap it. If a record opens with that stray, it can move the place too. A stray of over 300 m can do the same.
- Birds that really flew, but stayed within 300 m and all sat at the baskets again, are taken to have strayed. So is a whole team that perches together within 300 m for longer than it was recorded in the baskets. The race then starts late. In trimmed records that can still happen to a lone bird, or if a tracker sits at the release, then or later.
- A tracker that's up to 300 m behind the baskets for its whole wait moves the place that far. One that's further behind, and never seen at the baskets, can set the time too.
- The other way round, trackers that all open at the same wrong spot are believed, if none of them sits there, or if they stay there for most of the wait. The race then starts early.
- A takeoff falls between two fixes, so it's worked back from how far out the bird was first seen. If the first bird stays near the baskets, and the others sit on, the race can start up to one of its tracker's waits late. If its tracker is silent then, the race starts as late as that bird could have left.
- A tracker that scatters by over 20 m all the time may never be seen sitting, and then any stray of its own is taken for the departure.

## The end of the race

**A position at exactly 96 hours after the release is in the race, and a later one is left out.**
- A bird that isn't home by its last position in the race is shown like any bird whose record ends there. The silence that follows is neither a rest nor a dropout, and repeats just before it are set aside. A note names the bird.
- A bird with no position after the release and within the 96 hours is left out, with a note. The records are refused only if that leaves no bird.
- The loft is found from the whole records, since a straggler's last position still shows where home is. So a late position can win a tie for the loft, and the page then says that it guessed. Only if that loft would get the records refused, and there are other birds, is it found from the positions in the race.
- Later positions have no part in finding the release, or in telling whether the ride was left in. A record that only has later positions doesn't count toward the 60 birds, though over 120 records are always refused.
- Unless its time is given, the release is the start that's furthest out, which may be that of a tracker that's first heard the next week. So if at least half of the records are of a race that had ended by then, and aren't seen in the later one, the earlier race is drawn. With one record of each week, that's the earlier, whichever was meant.

## The race sheet

Its three fields are optional. They're kept with the records, and **Clear** empties them too. A release time or a distance that can't be read is refused, with an example. Of the invented races, Noyon has a sheet.

### The release time

It's written like a time in the records, on their clock, with its date if they have dates. **It's believed: the race and its 96 hours start then, and rows from over 10 minutes earlier are passed over.** So the ride can stay in, and neither it nor the wait gets a note. Nor does an earlier race. A record that only has such rows is left out, and counts toward no limit.
- For the place, each bird gives its last position in the 10 minutes up to that time, both ends included, or failing that its first in the minute after. The place is the median of their latitudes and the median of their longitudes. Of an even number, that's halfway between the middle two.
- The records are refused if no bird has such a position, or if more than half of those positions are over 1 km from the same bird's first in the 10 minutes.
- A bird that doesn't follow on from this release is left out, with a note, and the records are refused if that leaves none. A bird with no position after the release has no say in where the loft is.

Its limits:
- A wrong time is believed if most birds sat still before it, as when the lorry had stopped, or if their records begin then. If most then sit on for 5 minutes, a note says to check it.
- The positions are those that the chart uses, so a wild one doesn't count, and they're thinned to about one in 10 seconds. With one or two birds, a stray that a pigeon could have flown moves the place, and so does a tracker that was left at home.
- A tracker with no position in the 10 minutes is taken to have been silent, so it has a dropout until its first position, however soon that comes. Earlier rows can't be asked, and a dropout must never pass for a rest. So don't trim the rows to the release.
- Birds that share a name are told apart only by their rows from the 10 minutes on.
- If the records give time zones, their clock is that of the first such row, however early it is. A release time or a clocking that gives its own zone is put on that clock, though a release time's zone is ignored if the very first row has none.

### The distance

It's your official one, in whole meters from 1000 to 2000000, written in digits alone. Only the result uses it. If it's empty, the result uses the chart's, to the nearest meter. If it differs from that by over 2% of the chart's, a note gives both.

### The clockings and the result

There's a line for each bird, such as `Dozy, 08:25:20`, with the records' separators and forms of time.
- A time with no date is on the day of the release.
- A name matches the one on the chart, ignoring capitals. If that fits two birds, it's the one that's spelled exactly so, or else the first. A bird's earliest clocking counts.
- A line that can't be read, or isn't after the release and within the 96 hours, is skipped, with a note that gives its number.

With at least one clocking, the table **Result** lists the birds in clocking order. A clocked name that isn't on the chart is ranked too, and marked "no record". Birds without a clocking come last, with dashes.

| Column | Meaning |
|-|-|
| Rank | Birds clocked in the same second share one, and the next is skipped. They're in the chart's order, and then come any with no record. |
| Clocked | The clocking, to the second. A fraction is dropped. |
| Speed | The distance over the minutes from release to clocking, in m/min to two decimals, with halves rounded up. |
| Behind | The time since the first clocking. |
| At the loft | The time from getting home on the chart to the clocking. It's a dash if the bird isn't home on the chart, got there during a dropout, or was clocked before it got there. |

A note names a bird that was clocked before getting home, but only if that was no later than its last position short of home. After that position it may have been home at any time, in a dropout or not.

Its limits:
- Home on the chart is 200 to 300 m from the loft, so the time at the loft includes flying those.
- The time at the loft can be short by up to one of the tracker's waits. The chart takes a bird to have flown steadily until its first position at home, though it may have landed well before. So a bird that's rightly clocked can have a dash.
- Getting home is rounded to the second, which may be that of the last position short of home. A bird that's clocked in that very second has 0:00 at the loft, and no note.
- The clock and the trackers are taken to agree, and no hours of darkness are taken off.
- With no release time, the speeds count from the release that was found, which may not be the official one.
- If the records have no dates, the day of the release isn't known. So a clocking with a date is skipped, and there's no way to give one on a later day.

## The code

In site/src, `rules/` has the analysis and its claims, `input/` reads and cleans records, `invented/` flies the invented races, and `drawing/` turns a race into coordinates. None of those has a var or a view. `race.stet` joins them up, `result.stet` sets the sheet beside them, `state.stet`, `cursors.stet`, `replay.stet` and `saved.stet` hold the state, and `app.stet` and `views/` have the markup.

It uses Stet's look, data table, range slider, dialog, uploads, tooltips and icons. These parts were left:
- extra/zoomable scales a whole picture, where this chart has to redraw its axes and braids.
- widgets/tabs suits a few panels. The races and birds change the whole page, so they're buttons.
- extra/code_view's field is for editing code, and records are pasted by the thousand lines.
