# Notes

## Open questions
None.

## Rules that must always hold
1. Reversing a train flips its order and its doors, and no coach gets a new number.
2. I'm only sent to a coach that goes to my station, and I can get off it the first time that it
   reaches that station.
3. A door that stops beyond the platform is always reported, and I'm never sent to it.
4. If a coach of my class, or with room for my bicycle, can take me to my station and let me off at its
   next call there, I'm told of it.
5. No coach is lost, doubled or moved along the platform when a train reverses, divides or joins.
6. A train stops with its nose at the mark, or against the train that it joins.
7. A coach makes just the stops that its journeys give it, and its notices come in that order.
8. I'm told of every sector where I can board one of the coaches that I'm sent to.
9. A diagram's doors and brackets agree with the advice and the warnings below it.
10. A bracket is refused unless each of its coaches calls at that station after its first stop.
11. If a passenger coach has a bracket below it, I can get off that coach at its next call at that
    station. Every coach that I can get off at its next call at its destination has its bracket.
12. No whole name or abbreviation on a notice is another station's name in that language, and a name
    that's cut short can't be taken for another station's.
13. `-t` never says that a train doesn't stop at a station where its journey has a stop.
14. In a timetable with times that's accepted, no train runs into or through another.
15. No coach goes back in time, through any splits and joins.
16. Times never change which coach or sector I'm sent to.
17. A coach that I'm sent to is the only vehicle in its train with that number.
18. A timetable that was accepted before vehicles could share a name prints just what it did then,
    except where the rules on next calls, comments, stations' names, `-s` and `-t` say otherwise.
19. Without `-s` or a period, `-t` reports every door that stops beyond a platform as that train arrives.

## Other rules that a user would notice
- Reversing flips both the places of a coach's doors and their sides.
- A coach may travel on, closed, past its bracket's station. Nobody is sent to it from there on.
- A door under a platform's outer bar is beyond it. One under an inner bar is in the sector to the right.
- A notice shows the train as it leaves, or as it ends. Each portion of a split has its own notice.
- A coach's doors are numbered from the front of the train in that diagram.
- A coach that calls at its bracket's station twice stays open until the last time.
- A drawn bracket covers each passenger coach that it touches, if only by one column.
- A printed bracket runs on under a vehicle with no offer, but not under a passenger coach that has
  no bracket. If no bracket is left, the row is left out.
- A coach that can't be boarded at this platform keeps its bracket.
- A name that's too long for its printed bracket gives way to the first of its abbreviations that
  fits. If none does, the name is cut short with "…".
- What's left of a cut name is compared with the other stations' names letter by letter. A space
  before the "…" counts, so "Biel …" isn't taken for Biel, and a no-break space counts as a space.
- An abbreviation can't be the editor's own name for another station that has a platform, even if every
  language translates that name, because a drawn bracket could mean either.
- Whole names clash if they read alike: several spaces or a no-break space count as one space, and a
  ligature as its letters. Capitals and accents still tell names apart. The mistake is reported at the
  heading of the first language that has it.
- An abbreviation for a station with no platform is never printed, so it may be another's translation.
- A class, or bicycles, get no line of advice on a train where no open coach has them.
- No advice is given for the station that the train is at, even on a round trip.
- Vehicles in one train may share a name if none of them has an offer. Any other drawing or join that
  puts a number in a train twice is refused.
- Vehicles that share a name each get their own warning about doors, under that name, from left to right.
- A `split` that lists a name more often than the train has it takes all that there are.
- A train that joins another may run in from either end, whichever marks the platform has.
- For `-t`, a train that loses its name has the vehicles that it had just before that join, and those
  split from it at that stop. If any of these, or any split from a train that keeps its name, leave and
  come back to join a portion that's still standing at that stop, its notice is chosen too.
- `-t` doesn't find a stop that's written in a train's journey after a join has taken its name. It exits
  with 2, and says that no such train stops there "under that name, which it loses in a join at Spiez".
- `-s Bern -t 'RE 1' -t 'R 11'` is refused if R 11 has no notice at Bern, though it has one elsewhere. The
  message has every name that lacks a notice. A name that's given twice counts once.
- A second `--from` or `--until` replaces the first, and a language that's given twice is printed twice.
- There are no tracks between platforms, so trains can only clash at one. Without times, nothing checks
  that one train is in another's way.
- Without times, a journey that's written out twice is a second lap. With them, it goes back in time.
- A drawn train whose first stop is a join is put in place, and needs only its own columns.
- A drawn train can't have a `leave` before its first stop.
- If only some stops have times, the mistake is at one that has none, and also names one that has.
- `stop Bern, 1 at night` has no time if there's a platform with all of that as its name.
- A clash is reported at the line of the train that moves: its `stop`, or its `leave`. If it leaves
  without one, that's the `stop` that it leaves for. Both trains have the names that they have in that
  minute, and a split takes no time.
- The track that a train needs to leave begins with the column of its arrow.
- Messages give a time as the input does, so 24:10 stays 24:10.
- A period doesn't wrap around midnight: `--until 0:30` leaves out 24:10, and a `--from` that's after
  the `--until` leaves no notice.
- Every train that's drawn needs a journey. Only the first mistake is reported, and then nothing is printed.
- Tabs are refused outside comments, because they would shift a drawing's columns.
- A comment begins at its `#`, so a form feed before that is allowed. Blanks of any kind don't count as
  more text after a line ending in it.
- A row of coaches has to be plain ASCII, so a no-break space in it is refused.
