# Notes

## Rules that must always hold
1. Reversing a train flips its order, and both the places and the sides of its doors. No coach gets a
   new number.
2. I'm only sent to a coach that goes to my station, and that I can get off the first time that it gets
   there. If a coach of my class, or with room for my bicycle, can take me there in that way, I'm told of
   it, and of every sector where I can board it.
3. A door that stops beyond the platform is always reported, and I'm never sent to it. Without `-s` or a
   period, `-t` too reports every such door as that train arrives.
4. A coach that I'm sent to is the only vehicle in its train with that number.
5. No coach is lost, doubled or moved along the platform when a train reverses, divides or joins.
6. A train stops with its nose at the mark, or against the train that it joins.
7. A coach makes just the stops that its journeys give it, and its notices come in that order. It never
   goes back in time, through any splits and joins.
8. A diagram's doors and brackets agree with the advice and the warnings below it. So a passenger coach
   has a bracket exactly when I can get off it at its next call at its destination.
9. A drawn bracket is refused unless each of its coaches calls at that station after its first stop.
10. No whole name or abbreviation on a notice is another station's name in that language, and a name
    that's cut short can't be taken for another station's.
11. `-t` never says that a train doesn't stop at a station where its journey has a stop.
12. In a timetable with times that's accepted, no train runs into or through another.
13. Times never change which coach or sector I'm sent to.

## Other rules that a user would notice

### The input
- Only the first mistake is reported, and then nothing is printed.
- Every train that's drawn needs a journey.
- Outside comments, a line has to be UTF-8, with no tab or control character, since those would shift a
  drawing's columns. A row of coaches has to be plain ASCII, so a no-break space in it is refused.
- A comment begins at its `#`, so a form feed before that is allowed. Blanks of any kind don't count as
  more text after a line ending in it.
- A drawn bracket covers each passenger coach that it touches, if only by one column.
- A train that joins another may run in from either end, whichever marks the platform has.

### Notices
- A notice shows the train as it leaves, or as it ends. Each portion of a split has its own notice.
- A coach stays open until its last call at its bracket's station. It may travel on from there, closed,
  and nobody is sent to it.
- An open coach that nobody can get off at any later stop has no bracket, but no "Do not board" either.
- A class, or bicycles, get no line of advice on a train where no open coach has them.
- No advice is given for the station that the train is at, even on a round trip.
- A printed bracket runs on under a vehicle with no offer, but not under a passenger coach that has
  no bracket. If no bracket is left, the row is left out.
- A coach that can't be boarded at this platform keeps its bracket. If that's because its doors are all
  on the far side, it's left out of the advice, but no warning says so.
- A door under a platform's outer bar is beyond it. One under an inner bar is in the sector to the right.
- A coach's doors are numbered from the front of the train in that diagram.
- Vehicles that share a name each get their own warning about doors, under that name, from left to right.
  Only the diagram's `!` shows which is meant.

### Stations' names
- Of a station's abbreviations, a bracket shows the first that fits.
- An abbreviation can't be the editor's own name for another station that has a platform, even if every
  language translates that name, because a drawn bracket could mean either.
- An abbreviation for a station with no platform is never printed, so it may be another's translation.
- Whole names clash if they read alike: several spaces or a no-break space count as one space, and a
  ligature as its letters. Capitals and accents still tell names apart. The mistake is reported at the
  heading of the first language that has it.
- What's left of a cut name is compared with the other stations' names letter by letter, and a no-break
  space counts as a space. A space before the "…" counts too, so Interlaken West may be cut to
  "Interlaken …" even if Interlaken has a platform.

### Times and the track
- There are no tracks between platforms, so trains can only clash at one.
- Without times, nothing checks that one train is in another's way. So a train may join a portion through
  another one, and two notices may put a coach in the same columns.
- Without times, a journey that's written out twice is a second lap. With them, it goes back in time.
- A drawn train can't have a `leave` before its first stop.
- If only some stops have times, the mistake is at one that has none, and also names one that has.
- `stop Bern, 1 at night` has no time if there's a platform with all of that as its name.
- A portion with no journey ends where it's split off. So a minute later, the rest of the train may leave
  across where it stood.
- The track that a train needs to leave begins with the column of its arrow.
- A clash is reported at the line of the train that moves: its `stop`, or its `leave`. If it leaves
  without one, that's the `stop` that it leaves for. Both trains have the names that they have in that
  minute, and a split takes no time.
- Messages give a time as the input does, so 24:10 stays 24:10.

### Options
- For `-t`, a train that loses its name has the vehicles that it had just before that join, and those
  split from it at that stop. If any of these, or any split from a train that keeps its name, leave and
  come back to join a portion that's still standing at that stop, its notice is chosen too.
- If `-t` asks for a stop that a train makes after a join has taken its name, the message says that no
  such train stops there "under that name, which it loses in a join at Spiez".
- `-s Bern -t 'RE 1' -t 'R 11'` is refused if R 11 has no notice at Bern, though it has one elsewhere. The
  message has every name that lacks a notice. A name that's given twice counts once.
- A second `--from` or `--until` replaces the first, and a language that's given twice is printed twice.
- A period doesn't wrap around midnight. So `--until 0:30` leaves out 24:10, though its notice reads
  00:10, and a `--from` that's after the `--until` leaves no notice.
