# Reviews

## 2027-01-08, at 457fa19

I built the page and drove it in Chromium, with made-up records. I tried:
- The ticket's seven cases, which come out as it says, and the same stop with trackers that report every 1 to 30 seconds.
- About 450 generated races with known rests, circles, detours, dropouts and freezes. None panicked or was refused. Some had false rests, which mostly look like the limits listed further down. With a position every 2 or 3 minutes, the release that was found could be up to 3 minutes early.
- Separators, headers, comments, time zones, rows twice and in reverse, namesakes, odd clockings, zooming, the replay, a refused paste and a reload.
- Size. 60 birds for 6 hours at 10 seconds draw in 4 s, and for 95 hours at a minute in 13 s.

The inputs below start from the ticket's records. They're on 2026-06-14, with a position a minute at longitude 4.00000, and the loft and the sheet empty. Both birds open at latitude 50.00000 at 08:00:00, and gain 0.01000 a minute. Ace ends at 50.20000 at 08:20:00. Dozy stays at 50.10000 from 08:10:00 to 08:30:00, and ends at 50.20000 at 08:40:00.

### Bugs, worst first

**1. A frozen tracker is called a rest, if it reports less often at the loft or in the baskets.**
- Input: Ace as above. Dozy flies beside it to 50.15000 at 08:15:00, and repeats that at 08:16:00, 08:17:00 and 08:18:00. It's next heard at the loft, 50.20000, at 08:23:00. It then reports from there every 5 minutes until 10:23:00.
- Right answer: no rest. The brief says that a dropout is never called a rest. README.md sets repeats aside if "after a silence, it turns up sitting somewhere else … as at the loft", and says that the limit on a wait goes by the waits in the race. If the record ends at 08:23:00, or goes on once a minute, the page does show "Sent no positions for 8:00" and resting 0:00.
- What it did: "Landed, and rested for 3:00" at 08h15, "Parted from Ace", resting +3:00 and "It lost most on the ground", with no note. Giving the release time and the loft makes no difference.
- It does the same if the record ends at 08:23:00, but has a row at 50.00000 every 5 minutes from 06:00:00 to 07:55:00, with no release time given.

**2. What a tracker sends once its bird is home can wipe out a rest in the race.**
- Input: the ticket's records, with no stray. Add 30 rows for Dozy at latitude 50.20000, one a minute from 08:41:00 to 09:10:00. Their longitude is 4.00500 in the odd minutes and 4.00000 in the even ones, as if it flew round the loft.
- Right answer: one rest of 20:00, and resting +20:00, as without those rows. The race is the same, and Dozy leaves the roof at the speed that it flew all the way, so there's no leap.
- What it did: no rest and no Landed marker. It has "Sent no positions for 21:00", resting 0:00 and slower flying +20:00, and a note that the tracker "froze or jumped".
- The bird doesn't have to fly. In a 100 km race with a position every 10 seconds, a tracker that held to within 1 m on the roof, and then scattered by 40 m for 12 hours in the loft, lost its 20-minute rest too. With 5 m of scatter on the roof, it lost only 10 seconds of it.

**3. Birds that land and leave together are said to have parted and been reunited, unless their trackers are in step.**
- Input: Ace has Dozy's rows. Dozy flies the very same path at the very same times, but reports at 08:00:00, on each half minute from 08:00:30 to 08:39:30, and at 08:40:00. So it's at 50.00500 at 08:00:30, and at 50.10000 from 08:10:30 to 08:29:30.
- Right answer: a landing, with no split or reunion. The birds were never apart, and the page gives that answer if both report on the minute. The project's own test says "a flock that lands together doesn't split", and real trackers won't be in step.
- What it did: a Split marker at 08h10 and a Reunion marker at 08h30, with "Parted from" and "Was reunited with" in both diaries, and no note.
- Six birds on one path, with a position a minute at random seconds, got two splits and two reunions from one stop. With one every 10 seconds, they got one of each.

**4. Of several files that can't be read, only the last is named.**
- Input: add Ace.csv, Zoe.csv and Bea.csv at once. The last two are in Latin-1, with the birds Zoë and Béa.
- Right answer: both are named, since both were left out.
- What it did: it said only "Bea.csv couldn't be read". Nothing mentions Zoe.csv.

### For the owner to decide

These follow from the rules as they're written, or from limits that README.md gives. I saw each one, and each could mislead a fancier.

- **A tracker that holds still on the roof can lose the whole stop, and not just have it split.** There's a note that it froze, and the time goes under slower flying.
  - With a position every 10 seconds, the ticket's hop to a roof 285 m off (case 3) gives resting +5:50, and 14:10 of silence. One stray of 285 m at 08:20:00 gives +9:50.
  - With one a minute, a wild position at 08:29:00 (longitude 4.10000) gives resting 0:00.
  - With no row at 08:25:00, and a roof 143 m off from 08:26:00 to 08:30:00, it's +4:00.
- **One missing row still splits a stop.** Without 08:20:00, Dozy has two rests of 9:00. A tracker that reports every 2 minutes while its bird sits, and every minute in the air, gets ten dropouts and no rest.
- **A real flight can be joined into a rest.** With a position a second, Dozy flies 370 m out and back from 08:19:45 to 08:20:25, and has one rest of 20:00. The records show the flight, but the chart keeps only one position in 10 seconds. The ticket says that such a bird still has both rests.
- **A freeze that ends in a silence is a rest if the bird made little headway,** as when it circled or went sideways meanwhile. The generated races had such rests of up to 4:25, where the bird never landed.
- **Circling can be shown as resting, and resting as circling.** Laps that take about as long as the tracker's wait gave rests of 1 to 3 minutes. A 10-second tracker that jumps 50 m to and fro on the roof gives "Circled for 20:20", and "It lost most by detours and circles".
- **One missing row can hide a split, or make one.** Without its row at 08:11:00, Dozy never parts from Ace. Three birds that fly abreast, 178 m apart, are one flock. Leave out the middle one's row at 08:10:00, and the outer two have "parted", and are never reunited.
- **With a position every 3 minutes, birds that get home together can be shown apart.** Two on one path, whose trackers were 30 seconds out of step, had a split in the last kilometer, and one lost 1:17 to "plain slower flying".
- **A bird that isn't home on the chart is never named as clocked too soon.** Dozy flies on at 0.00800 a minute, and its record ends 1.8 km short at 08:23:00. With the loft given and "Dozy, 08:10:00", it wins at 2223.90 m/min with no note, though it was seen 13 km from home at that time.
- **A bird that lands and is never seen to go on has lost nothing.** If Dozy's record ends on the roof at 08:30:00, it has resting 0:00, and "It kept pace with the leader here". A line below says that nothing is measured further on.
- **Records in UTC with clockings in Belgian time** give speeds of 158 m/min and two hours at the loft, with no note.
- **A stray of 357 m in the baskets,** half an hour before the release, starts the race then. A note does warn of it.
- **A comment in a tracker's file becomes a bird.** "# low battery" in the middle gives the rest of the flight to a bird of that name. "# Exported by …" at the top renames the bird, so its clocking has "no record".
- **A race of about 6 MB isn't kept,** which is 12 birds for 3 hours at a position a second. The page says so, and on the next visit it opens the race before as "Your race".
