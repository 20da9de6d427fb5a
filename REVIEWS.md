# Reviews

## 2027-01-08, after vehicles could share a name

One bug, which is small and older than the last ticket. None was found in shared names.

Tried, with the built program:
- 40,000 random timetables, with times and without, against a model that was written for this review.
  They had Locos and Vans of different lengths, one-sided doors, round trips, reversals, splits with
  and without arrows, and joins that rename. The advice, warnings, brackets, columns and times all
  agreed, and so did which timetables are refused (13,035 clashes, and 169 splits that fit both ends).
- By hand: abbreviations with translations, cut names, CRLF, byte order marks, no-break spaces, odd
  times and options, one file under two spellings, and the output piped back in.
- Size: 36,000 notices take 3 s from trains of 20 stops, 16 s from trains of 360, and 54 s from trains
  of 1,440. The owner has accepted that a train with very many stops is slow.

### Bug: an abbreviation can be another station's translated name

Run `coachstop examples/phrases.txt day.txt -l fr -s Olten`. The example phrases have
`station Bern = Berne`, and day.txt is:

```
platform Olten, 1
  |<-----A------|------B------|
platform Bern, 1
  |<-----A------|------B------|
platform Berneck Dorf, 1
  |<-----A------|------B------|
abbreviation Berne = Berneck Dorf
train R 1
  <[: 11 2nd :]
   \__ Berne _/
journey R 1
  stop Olten, 1
  stop Berneck Dorf, 1
```

The right answer is a refusal, or a label that isn't `Berne`. On a French notice that's the name of
Bern, where this coach never goes. NOTES.md says that an abbreviation can't be the name of another
station that has a platform, and `abbreviation Bern = Berneck Dorf` is refused for that reason.

The program exits with 0, and prints:

```
R 1 à Olten, voie 1

  |<-----A------|------B------|
   <[: 11 2nd :]
    \_ Berne __/

  Pour Berneck Dorf
    2e classe: secteur A (voiture 11)
```

The same happens with `abbreviation Genf = Genève-Aéroport` and the German `station Genève = Genf`. A
train with a coach for each of the two then shows `\__ Genf __/\__ Genf __/`.

### For the owner to decide

These follow the written rules, but could hurt a user. Each was tried. Worst first:

1. **I can be sent to a coach that only lets me off on the way back.** Any later call at my station
   counts, and not just the next. With the input below, the 8:00 notice at Bern says "To Mülenen and
   Brig / 2nd class: sectors A and B (coaches 11 and 12)". At Mülenen at 8:30, both doors of coach 12
   are beyond the platform, and its passengers first get off there at 18:00. Nothing at Bern tells the
   two coaches apart. Should only a coach's next call at a station count?

   ```
   platform Bern, 1
     |<-----A------|------B------|
   platform Mülenen, 1
     |<-----A------|
   platform Brig, 1
     |<-----A------|------B------|
   train R 1
     <[: 11 2nd :][  : 12 2nd bike :]
      \____________ Bern ___________/
   journey R 1
     stop Bern, 1 at 8:00
     stop Mülenen, 1 at 8:30
     stop Brig, 1 at 9:30
     reverse
     leave 17:00
     stop Mülenen, 1 at 18:00
     stop Bern, 1 at 18:30
   ```
2. **`split Loco` leaves the second of two coupled Locos on the train,** without a word. If both were
   meant, the later notices put the coaches a Loco's length too far back. This is open in NOTES.md.
3. **Warnings for vehicles with one name don't say which is meant.** A Van at each end gives "Coach
   Van: door 1 …" and "Coach Van: doors 1 and 2 …". Only the diagram's `!` tells them apart.
4. **A cut name can be another station's whole name.** Interlaken West is cut to `Interlaken …` even
   if Interlaken has a platform, because the space counts.

Already settled by the owner, and still so:
- Untimed journeys given as both `j.txt` and `./j.txt` run twice, so a notice at the terminus tells
  passengers to board.
- A portion with no journey is taken away after a minute, so the rest may leave across where it stood.
- `--from 0:00 --until 0:30` doesn't find a notice that reads "Departs 00:10", if that's 24:10.

## 2027-01-08, a second look at the same code

One more bug, which needs unusual line endings. The one above, about abbreviations, is still there.

Tried, with the built program, where the first review hadn't looked:
- The 24 given cases, which all pass, and the two earlier tickets' rules, read against the code.
- 60,000 timetables with slips in them, such as lost or doubled lines, stray marks, and wide or
  invisible characters. None caused a panic, or printed anything before a refusal. The 8,084 that the
  build from before shared names accepts print just the same today, and so do the 5,558 that the build
  from before times accepts.
- Files: the two example timetables cut short at every byte, a link, a folder, pipes, UTF-16, Latin-1,
  other line endings, and a writer and a reader that each stall for 75 s. Options that are repeated or
  empty.
- Size: 12,000 drawn trains with times, joins, splits and abbreviations, at 1,800 stations. One
  station's notices take 1 s, and all 480,000 in four languages take 24 s, both in 475 MB. For one
  station, time and memory grow in step with the number of trains.

### Bug: a comment hides the lines below it, unless it ends with a line feed

Give a file a comment at the top, as the examples have, and old Mac line endings, which are CR alone:

```
printf '# Extra trains\rtrain R 5\r  <[: 11 2nd :]\r   \\__ Brig __/\r' > extra.txt
printf 'journey R 5\r  stop Spiez, 3\r  stop Brig, 7\r' >> extra.txt
coachstop examples/phrases.txt examples/loetschberg.txt extra.txt -l en
```

The right answer is nine notices, two of them for R 5, as with line feeds. Or else it's a refusal, which
the same file gets without its comment ("a line can't hold a tab or a control character"). An editor
that knows these endings shows seven lines, and only the first begins with `#`.

The program prints the seven notices of loetschberg.txt and exits with 0. All of extra.txt is dropped
without a word.

One such ending, a CR or the line separator U+2028, is enough for wrong advice:

```
sed 's/^  reverse/  # The driver changes ends.\r  reverse/' examples/loetschberg.txt > day.txt
coachstop examples/phrases.txt day.txt -l en -s Spiez
```

The `reverse` is lost, and it exits with 0. A bicycle for Zweisimmen is sent to "sector D (coach 22)",
but coach 22 stops in sector A.

### For the owner to decide

These follow the written rules, but could hurt a user. Each was tried. Worst first:

1. **Two stations can have one name in a language.** With `station Fribourg = Freiburg` in German, and
   a platform at Freiburg too, a train that divides for the two has both portions bracketed
   "Freiburg", and both notices say "Nach Freiburg". Should that be refused, as an unclear cut name is?
2. **`-t` leaves out door warnings where its train divides.** RE 1 arrives at Spiez with door 2 of coach
   21 beyond the platform, and then has `split 21 as R 11`. `-t 'RE 1'` never reports that door, though
   RE 1's passengers get off by it. It's only on R 11's notice. Should `-t` choose that notice too?
3. **A second `-s` or `-t` silently replaces the first.** `-s Bern -s Spiez` prints only Spiez's
   notices, and exits with 0, while a second `-l` adds a language. Should it add, or be refused?
4. **Nothing warns of a coach whose doors are all on the far side.** At a stop where it's shown as
   `[. 12 2nd .]`, it keeps its bracket and is rightly left out of the advice. But no line says that
   nobody can get on or off there, as one does for doors beyond the platform.
5. **A `#` after a new name becomes part of it.** `join RE 2 as IC 9  # from 2027` is accepted, and the
   title reads "IC 9 # from 2027 at Bern, platform 8".

Already settled by the owner, and still so:
- A coach that nobody can get off at any later stop has no bracket, but no "Do not board" either.
- Without times, a train may join a portion through another one. Both notices then put a coach in the
  same columns.
