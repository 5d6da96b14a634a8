# Reviews

Each review tells of the page as it was then. Bugs 4, 7, 8 and 9 are still open, and the others have been fixed. Of the limits, a leader's record that ends now gets a warning, and a third marker no longer covers the second.

## 2027-01-08, at 457fa19

I built the page and drove it in Chromium, with made-up records. I tried:
- The ticket's seven cases, which come out as it says, and the same stop with trackers that report every 1 to 30 seconds.
- About 450 generated races with known rests, circles, detours, dropouts and freezes. None panicked or was refused. Some had false rests, which mostly look like the limits listed further down. With a position every 2 or 3 minutes, the release that was found could be up to 3 minutes early.
- Separators, headers, comments, time zones, rows twice and in reverse, namesakes, odd clockings, zooming, the replay, a refused paste and a reload.
- Size. 60 birds for 6 hours at 10 seconds draw in 4 s, and for 95 hours at a minute in 13 s.

The inputs below start from the ticket's records. They're on 2026-06-14, with a position a minute at longitude 4.00000, and the loft and the sheet empty. Both birds open at latitude 50.00000 at 08:00:00, and gain 0.01000 a minute. Ace ends at 50.20000 at 08:20:00. Dozy stays at 50.10000 from 08:10:00 to 08:30:00, and ends at 50.20000 at 08:40:00.

### Bugs, worst first

**1. A frozen tracker is called a rest, if it reports less often at the loft or in the baskets.**
- Input: Ace as above. Dozy flies beside it to 50.15000 at 08:15:00, and repeats that at 08:16:00, 08:17:00 and 08:18:00. It's next heard at the loft, 50.20000, at 08:23:00. It then reports from there every 5 minutes until 10:23:00.
- Right answer: no rest. The brief says that a dropout is never called a rest. README.md sets repeats aside if "after a silence, it turns up sitting somewhere else … as at the loft", and says that the limit on a wait goes by the waits in the race. If the record ends at 08:23:00, or goes on once a minute, the page does show "Sent no positions for 8:00" and resting 0:00.
- What it did: "Landed, and rested for 3:00" at 08h15, "Parted from Ace", resting +3:00 and "It lost most on the ground", with no note. Giving the release time and the loft makes no difference.
- It does the same if the record ends at 08:23:00, but has a row at 50.00000 every 5 minutes from 06:00:00 to 07:55:00, with no release time given.

**2. What a tracker sends once its bird is home can wipe out a rest in the race.**
- Input: the ticket's records, with no stray. Add 30 rows for Dozy at latitude 50.20000, one a minute from 08:41:00 to 09:10:00. Their longitude is 4.00500 in the odd minutes and 4.00000 in the even ones, as if it flew round the loft.
- Right answer: one rest of 20:00, and resting +20:00, as without those rows. The race is the same, and Dozy leaves the roof at the speed that it flew all the way, so there's no leap.
- What it did: no rest and no Landed marker. It has "Sent no positions for 21:00", resting 0:00 and slower flying +20:00, and a note that the tracker "froze or jumped".
- The bird doesn't have to fly. In a 100 km race with a position every 10 seconds, a tracker that held to within 1 m on the roof, and then scattered by 40 m for 12 hours in the loft, lost its 20-minute rest too. With 5 m of scatter on the roof, it lost only 10 seconds of it.

**3. Birds that land and leave together are said to have parted and been reunited, unless their trackers are in step.**
- Input: Ace has Dozy's rows. Dozy flies the very same path at the very same times, but reports at 08:00:00, on each half minute from 08:00:30 to 08:39:30, and at 08:40:00. So it's at 50.00500 at 08:00:30, and at 50.10000 from 08:10:30 to 08:29:30.
- Right answer: a landing, with no split or reunion. The birds were never apart, and the page gives that answer if both report on the minute. The project's own test says "a flock that lands together doesn't split", and real trackers won't be in step.
- What it did: a Split marker at 08h10 and a Reunion marker at 08h30, with "Parted from" and "Was reunited with" in both diaries, and no note.
- Six birds on one path, with a position a minute at random seconds, got two splits and two reunions from one stop. With one every 10 seconds, they got one of each.

**4. Of several files that can't be read, only the last is named.**
- Input: add Ace.csv, Zoe.csv and Bea.csv at once. The last two are in Latin-1, with the birds Zoë and Béa.
- Right answer: both are named, since both were left out.
- What it did: it said only "Bea.csv couldn't be read". Nothing mentions Zoe.csv.

### For the owner to decide

These follow from the rules as they're written, or from limits that README.md gives. I saw each one, and each could mislead a fancier.

- **A tracker that holds still on the roof can lose the whole stop, and not just have it split.** There's a note that it froze, and the time goes under slower flying.
  - With a position every 10 seconds, the ticket's hop to a roof 285 m off (case 3) gives resting +5:50, and 14:10 of silence. One stray of 285 m at 08:20:00 gives +9:50.
  - With one a minute, a wild position at 08:29:00 (longitude 4.10000) gives resting 0:00.
  - With no row at 08:25:00, and a roof 143 m off from 08:26:00 to 08:30:00, it's +4:00.
- **One missing row still splits a stop.** Without 08:20:00, Dozy has two rests of 9:00. A tracker that reports every 2 minutes while its bird sits, and every minute in the air, gets ten dropouts and no rest.
- **A real flight can be joined into a rest.** With a position a second, Dozy flies 370 m out and back from 08:19:45 to 08:20:25, and has one rest of 20:00. The records show the flight, but the chart keeps only one position in 10 seconds. The ticket says that such a bird still has both rests.
- **A freeze that ends in a silence is a rest if the bird made little headway,** as when it circled or went sideways meanwhile. The generated races had such rests of up to 4:25, where the bird never landed.
- **Circling can be shown as resting, and resting as circling.** Laps that take about as long as the tracker's wait gave rests of 1 to 3 minutes. A 10-second tracker that jumps 50 m to and fro on the roof gives "Circled for 20:20", and "It lost most by detours and circles".
- **One missing row can hide a split, or make one.** Without its row at 08:11:00, Dozy never parts from Ace. Three birds that fly abreast, 178 m apart, are one flock. Leave out the middle one's row at 08:10:00, and the outer two have "parted", and are never reunited.
- **With a position every 3 minutes, birds that get home together can be shown apart.** Two on one path, whose trackers were 30 seconds out of step, had a split in the last kilometer, and one lost 1:17 to "plain slower flying".
- **A bird that isn't home on the chart is never named as clocked too soon.** Dozy flies on at 0.00800 a minute, and its record ends 1.8 km short at 08:23:00. With the loft given and "Dozy, 08:10:00", it wins at 2223.90 m/min with no note, though it was seen 13 km from home at that time.
- **A bird that lands and is never seen to go on has lost nothing.** If Dozy's record ends on the roof at 08:30:00, it has resting 0:00, and "It kept pace with the leader here". A line below says that nothing is measured further on.
- **Records in UTC with clockings in Belgian time** give speeds of 158 m/min and two hours at the loft, with no note.
- **A stray of 357 m in the baskets,** half an hour before the release, starts the race then. A note does warn of it.
- **A comment in a tracker's file becomes a bird.** "# low battery" in the middle gives the rest of the flight to a bird of that name. "# Exported by …" at the top renames the bird, so its clocking has "no record".
- **A race of about 6 MB isn't kept,** which is 12 birds for 3 hours at a position a second. The page says so, and on the next visit it opens the race before as "Your race".

## 2027-01-08, second review, at 763a76a

I built the page and drove it in Chromium, with made-up records, and looked where the review above didn't. I tried:
- Birds that part or meet on the ground, silences of the leader, circles of several sizes, and what happens near the loft.
- Files in different layouts, the same file twice, a corrected file, rings, trackers that never get a position, and names that look like HTML.
- Changing the race while zoomed in, replaying or on a table's second page. Also sorting, the cursors' keys, two tabs and a phone's width.
- The proved rules, in the built page. In 60 generated races, the replay's flocks matched a model of my own at all 660 moments that I compared.
- 2,500 odd short records, with jumps, gaps of days, the pole and the date line. None panicked. 1,612 were drawn, and in a sample from each, the lost time added up and the replay listed each bird once.
- Size. A flock of 60 that flies for 8 hours and misses 5% of its rows draws in 4 s, and 60 birds with 12 hours in the baskets in 5 s.

The inputs start from the same records of Ace and Dozy as above, and the bugs are numbered on from there. All five are in parts that are only tested.

### Bugs, worst first

**5. A silence that cost nothing is blamed for the lost time.**
- Input: both birds reach 50.10000 at 08:10:00, send nothing, and are next heard there at 08:30:00. Ace then gains 0.01000 a minute, and ends at 50.20000 at 08:40:00. Dozy gains 0.00500 a minute, and ends there at 08:50:00.
- Right answer: the silence accounts for 0:00 for both birds, and Dozy "lost most by plain slower flying". They were level before and after it, and Dozy lost all of its 9:47 while its tracker was reporting. README.md says that the page tells how much was lost in a dropout. With the rows on the roof put back, the page does give that verdict.
- What it did: for Dozy, "Much of that went while its tracker was silent", and "That accounts for +20:00 of the slower flying", of which there's only +9:47. Ace leads all the way and has slower flying 0:00, but gets the same +20:00.
- Trackers that sleep at night do it too. In a 667 km race, both were silent from 21:01 to 04:59. The winner's silence "accounts for +7:58:00" of 0:00, and the other bird's 59:55 was put down to its silence.

**6. A split or a reunion isn't marked if it happens on the ground.**
- Input for the split: Dozy as above. Ace lands with it at 08:10:00, but leaves at 08:15:00, and ends at 50.20000 at 08:25:00.
- Input for the reunion: Ace has Dozy's rows. Dozy falls behind, gaining 0.00500 a minute from 08:05:00, and lands beside Ace at 08:15:00. Both leave at 08:30:00, and fly home together.
- Right answer: a Split in the first race by 08h15, and a Reunion in the second by 08h30, each with a line in both diaries. The brief says that the page marks splits and reunions. It does mark a reunion if Dozy flies past the roof and Ace takes off with it.
- What it did: the first race has no Split marker and no "Parted from", though the flock ends for good and the birds get home 15 minutes apart. In the second, "Parted from" at 08h05 is the last word on the pair, while the replay has "Flock: Ace and Dozy" at 08h31 and 08h38.

**7. Wide circles aren't shown if the tracker reports often.**
- Input: Ace as above. From 50.10000 at 08:10:00, Dozy flies five round laps of 2 minutes each, 353 m in radius, at its usual speed. It then flies on, and ends at 50.20000 at 08:30:00. It has a position every 10 seconds.
- Right answer: a Circled marker of about 10:00. The brief says that the chart shows when birds circled, and README.md gives no limit on a circle's size. The same flight with a position every 30 or 60 seconds has "circled for 10:00".
- What it did: wandering +10:00, but no Circled marker. It's the same with a position every 1 or 20 seconds, and with wider laps. Laps of 100 seconds, 294 m in radius, are found.

**8. A bird whose tracker never found the satellites is left out without a word.**
- Input: the ticket's records, with `0,0` for the latitude and longitude in all of Dozy's rows. Or add Ace.csv, a Dozy.csv whose positions are all blank, and a Bea.csv that has only its header.
- Right answer: a note that names each of those birds. README.md says that "no bird is cut short or left out without a note that names it".
- What it did: it drew Ace alone, with "Home 1 of 1" and no note.

**9. Rows before 10 o'clock are skipped if the date has its year first and the hour has one digit.**
- Input: Dozy flies on after its stop, to 51.80000 at 11:20:00, and is the only bird. Its times are written as `2026-06-14 8:00:00`.
- Right answer: 200.2 km, released 08h00. The page reads the same times written as `8:00:00` or `14/06/2026 8:00:00`.
- What it did: 89.0 km, released 10h00, and no rest. A note says "Skipped 120 lines. Line 1 has no time such as 08:15:30 or 2026-06-14 08:15:30."
- It's the same with the date and the time in two columns. The clocking "Ace, 2026-06-15 8:00" is skipped too, and the release time `2026-06-14 8:00` is refused.

### For the owner to decide

I saw each of these, and each could mislead a fancier.

- **If the leader's tracker dies, the next bird wins back its whole gap.** Ace's record ends at 08:18:00, the loft is given, and the birds are clocked at 08:20:30 and 08:40:30. Dozy has "0:00 min lost", "It kept pace with the leader here" and slower flying −20:00, though it's 20:00 behind in the result. A line below says only that the leader's times are estimated.
- **Trackers that are driven off after the race move the loft.** Both wait at the loft until 09:00:00, and are then taken 6.7 km north, as to the club. The race becomes 28.9 km, both birds are home at 09h07, and Dozy has lost 0:00. There's no note unless there are clockings.
- **Whether flying over the loft is getting home depends on the tracker.** Dozy passes straight over it at 08:20:30, flies 6 km on, and is back at 08:32:00. With a position every 10 seconds, it's home at 08h20 with +0:30 lost, and a note speaks of "some other journey". With one a minute, 556 m to either side of the loft, it's home at 08h31 with +11:47. The second doesn't fit README.md, which says that a bird goes straight between positions and is timed when it first got that far.
- **One record in UTC and one in Belgian time put a bird two hours behind.** With Ace's times as `2026-06-14T06:00:00Z` and Dozy's with no zone, Dozy has lost 2:20:00, and "Sent no positions for 2:00:00". There's no note.
- **One blank ring makes a second bird.** With a ring column that's empty only in Dozy's row at 08:20:00, there are "Dozy (BE2)" and "Dozy (1)", and 2 of 3 are home. Dozy's stop is split, and its clocking has "no record". There's no note.
- **Adding a corrected file doesn't replace the old one.** The dialog still has the old rows, so a Dozy.csv with one position changed gives "Dozy (1)" and "Dozy (2)", and the clocking has "no record". There's no note.
- **A clocking by ring number matches no bird that also has a name,** even if the records have that ring.
- **The order of the files decides whether one is read.** A Dozy.csv of four columns with no header is read alone, or before an Ace.csv with the header `time,lat,lon`. After it, all of its rows are skipped. The note gives a line number in the joined text, and names neither the file nor the bird. A file with semicolons and no header is skipped in the same way after one with commas.
- **A tracker that reports in bursts can lose its rests.** With three positions 10 seconds apart every 2 minutes, Dozy has 33:07 of silence, no rest, and slower flying +20:00.
- **A third marker at one spot covers the second.** In a 200 km race with a bird 3 hours late, Dozy rested for 2 minutes and left with another bird. Its Split marker was nearly all hidden under that First meeting.
