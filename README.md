# Where Your Coach Will Stop

`coachstop` reads trains and platforms drawn as text, follows each coach through reversals, splits
and couplings, and prints a diagram and boarding advice for each station, in your own phrases.

    stet build -o tmp/coachstop
    tmp/coachstop examples/phrases.txt examples/loetschberg.txt -l en -s Mülenen

```
RE 1 at Mülenen, platform 1

  |<-----A-----|----B---|
   <[: 11 1st :][: 12 2nd !][! 13 2nd bike !]
    \________________ Brig _________________/

  To Brig
    1st class: sector A (coach 11)
    2nd class: sector B (coach 12)
    Bicycles: no suitable coach

  ! Coach 12: door 2 (from the front) stops beyond the platform.
  ! Coach 13: doors 1 and 2 (from the front) stop beyond the platform.
```

It reads the files that you name, or standard input. Everything is printed unless you choose by
`-l`/`--language`, `-s`/`--station`, `-t`/`--train`, or `--from` and `--until`. It exits
with 1 for a mistake in the input, naming the file and line, or the station that needs an
abbreviation. It exits with 2 for a wrong option, an unreadable file or a file that's named twice,
and 3 if output was lost. Only the same name is caught: with two spellings of one path, or a copy,
the journeys are run twice.

`-l`, `-s` and `-t` can be repeated. Each notice that matches any `-s` and any `-t` is printed once, in
the usual order. If one of those names has no such notice, before any period is applied, nothing is
printed, and it exits with 2 and gives that name.

If the stops have [times](#times), each notice has one below its title, as in `Departs 10:02`, or
`Arrives 11:40` for a train that ends. Within each language the notices come in that order, and ties
in the order of the journeys. `--from 9:00` and `--until 24:30`, alone or together, keep the notices
in that period, ends included. The advice still covers later stops. It exits with 2 if the input has
no times, or if the period leaves no notice.

Where a join takes a train's name away, `-t` with that name also chooses each notice of that stop
that shows any of its vehicles. Where a train is divided, `-t` with the name that it has then also
chooses each notice of that stop that shows a vehicle split from it. Either way, later stops are found
only under the new name.

## What you write

A section is a heading at the margin, with indented lines below it. A line that begins with `#` is
a comment. Trains and platforms are drawn to one scale, so a column is the same length in all of
them. [examples/](examples) has a train that reverses and divides, and two that join.

Lines end with LF or CRLF. A comment is refused if more text follows a CR, a vertical tab, a form
feed, U+0085, U+2028 or U+2029 in it, since that text would look like a line and never be read.

### Platforms

```
platform Spiez, 3
  |-<---A------|------B------|------C----|  >
```

The platform lies between the outer bars, and each sector has a capital letter. A train heading
left stops with its arrow under `<`, and one heading right under `>`. A platform has one mark or
both, and a mark may be beyond its end.

### Trains

```
train RE 1
  <[Loco][: 11 1st :][: 12 2nd bike :][: 21 2nd :]
         \___________ Brig __________/\___ IO ___/

abbreviation IO = Interlaken Ost
```

The arrow, at either end, is the front. Inside a coach come its number, and any of `1st`, `2nd` and
`bike`. Nobody is sent to a vehicle with none of those, and it needs no bracket. Such vehicles may
share a name, as in `<[Loco][: 11 2nd :][Loco]`, whether they're drawn that way or joined. A passenger
coach has its number to itself.

An abbreviation stands for a station in a bracket that's too narrow for its name. If none fits, the
name is cut short with "…". But if what's left is also how the name of another station with a platform
begins, in the notice's language, nothing is printed and you're asked for an abbreviation. Only the
notices that you chose to print count.

You see the train from above, with the platform along the top. `:` is a door on both sides, `'` one
on the upper side only, and `.` one on the lower side only. In the output, `!` is a door beyond the
platform, and a coach has its bracket only if passengers can get off it at that station.

For advice and brackets alike, only a coach's next call at a station counts, whichever platform that's
at. If none of its doors opens on to the platform then, it can't take you there from here. Notices
after that call go by the following one.

### Journeys

`journey RE 1` moves that train on, by these lines:

| Line | Meaning |
|-|-|
| `stop Spiez, 3` | Run on to that platform. If it has two marks, end the line with `<` or `>`. A time comes after that: `stop Spiez, 2 < at 10:32`. |
| `leave 10:36` | Straight before a `stop` of the same journey: wait here until then. It needs times. |
| `reverse` | Leave this station with the other end in front. |
| `split 21 22 as R 11` | Uncouple these vehicles, from either end. `journey R 11` takes them further. |
| `join IC 5` | Straight after a `stop`: pull up against IC 5, which is standing there, instead of at the mark. Both go on as IC 5, in its direction. `join IC 5 as IC 9` gives a new name. |

Journeys run in the order that they're written, and a train may have several. So for a join, bring
the first train as far as the station, and then the second.

Each name in a `split` stands for one vehicle, in any order. So `split 21 Loco as R 11` takes the Loco
beside coach 21 and leaves any other, and two Locos are `Loco Loco`. If the names fit both ends of the
train, add `<` for the left end or `>` for the right, as it stands under this platform's ruler:
`split Loco < as L 1`. Without that, the split is refused.

### Times

Either every stop has its time of arrival, or none has. A time is written as `9:05` or `09:05`, up
to `47:59`. `24:10` is ten past midnight that night, and a notice shows it as `00:10`.

Without a `leave`, a train leaves in the minute that it arrived. A joined train counts as arriving
when its later part did, and a portion when the train that it was split from did. Each portion
leaves at its own time. A train can't leave before it arrives, and takes at least a minute to its
next stop. For a join, it has to arrive at least a minute after the standing train.

Each platform has one track, which runs on beyond both ends. A vehicle stands on its columns, `[` to
`]`, from the minute of its own arrival through the minute that its train leaves. A train that ends
is taken away after the minute that it counts as arriving.

| A train that | Needs |
|-|-|
| is at its first stop | its own columns |
| arrives at a later one, also for a join | its own columns, and all of the track behind it |
| leaves | all of the track ahead of the arrow on its notice |

If another train's vehicle stands there in that minute, it's a mistake, whichever notices you chose.
Otherwise trains may share a platform.

    coachstop: day.txt:12: R 11 can't leave Spiez, 3 at 10:35, because RE 1 is in the way

### Languages

`language de` is followed by lines such as `to = Nach {stations}`. Start from
[examples/phrases.txt](examples/phrases.txt), which has all thirteen phrases in German, French,
Italian and English. A language needs every phrase, though `departs` and `arrives` only if the stops
have times. A phrase has to keep all of its `{blanks}`.
`{sectors:Sektor|Sektoren}` chooses a singular or a plural, and `station Thun = Thoune` translates
a name.

In no language may two stations share a name, or an abbreviation be another station's name. Either is
a mistake, whichever notices and languages you choose. Only stations with a platform count, and an
abbreviation may be its own station's translation.

## What's proved, and what's tested

Proved of each move, for every train and platform:

- A reversed train reaches the next platform with its order and its doors flipped, and each coach
  has its old number.
- A stop puts the train's front at the mark, and a join puts it against the end of the standing
  train that it meets.
- A reversal, a split or a join loses and doubles no coach, and moves none that was standing.
  A train can be divided between any two of its vehicles, and any two trains can be coupled unless
  one has a vehicle with the number of a passenger coach in the other.
- A split takes one vehicle for each name that it lists, as far as the train has that many, and no
  others. It's made exactly when they fit just one end, or the end that its arrow gives, and some of
  the train is left.

Proved of whole journeys, in any timetable that's accepted:

- No coach is lost, and none appears that wasn't drawn. No coach is ever in two trains at once, and
  a passenger coach is the only vehicle in its train with its number. So the number that you're
  sent to belongs to just one vehicle.
- Each coach makes exactly the stops that the journeys give it, in that order, through any splits and
  joins. Its train ends at the last of them, and at no other. Where vehicles share a name, which of
  them a journey's `split` line takes is only tested. [src/trail.stet](src/trail.stet) says what each
  line means for a coach.
- No coach goes back in time: through any splits and joins, it arrives at each of its stops after it
  has left all the earlier ones. That it never leaves before it arrives is checked on every run.

Proved of names, in any timetable that's accepted:

- In no language do two stations with a platform have the very same name, and the label that's chosen
  for one's bracket is never the name of another.

Proved, given a list of where and when trains stand, arrive and leave:

- The check of the track fails exactly when another train stands on a column that one needs to
  arrive or leave. So a train that passes it doesn't come to rest on another, or run in or out
  through one. Making that list from the journeys is only tested.

Proved, given where each train stands at each station:

- The check of a train's brackets fails exactly when one of its coaches doesn't stop at its
  bracket's station after its first stop.
- The coaches chosen for a passenger are exactly those that have the class or the bicycle space,
  have a door on to this platform, and at their next call at the passenger's station are still open
  and have a door on to the platform. So you can get off the first time that the coach gets there.
  Any trip to another station that has such a coach gets advice.
- The sectors chosen are exactly those that a door of one of those coaches opens on to, each once
  and in alphabetical order. No two sectors of a platform overlap or share a letter.
- The doors chosen for a warning are exactly those that are in none of the platform's sectors.
- In a diagram, the column of the ruler where a door stops has a `!` below it exactly when that
  door is beyond the platform.
- The brackets chosen for a diagram give a passenger coach its own destination and no other, and
  do so exactly when it has a door on to the platform at its next call there.
- The label chosen for a bracket is its station's name or one of its abbreviations, and it fits if
  any of those does.

Only tested:

- Reading the rulers, trains, journeys and phrases, and that no comment hides a line.
- That a sound timetable is accepted, that every journey is run, and that every train's brackets
  are checked.
- That letting vehicles share a name changes nothing in a timetable where none do.
- That a journey puts the moves together so that each train stands at the right mark and the right
  way round, and each coach keeps its doors, classes and destination.
- That each stop has the times that were written for it, and that its notice shows the right one.
- That the track check is given every train's stays, arrivals and departures, in the right columns.
- That times change nothing in a notice but the line below its title, so never a coach or a sector.
- That the coaches, sectors and doors that were chosen all appear in the printed sentences.
- That names which differ only in their spacing are refused too, and that names which don't clash are
  accepted.
- That a name is cut short only where it can't be taken for another station's.
- Which notices the options choose, their order, and that a file that's named twice is refused.
- That without `-s` or a period, `-t` reports every door that's beyond a platform as that train arrives.
- The rest of a diagram, including its brackets' columns, and the translation of names.

Besides examples, the printed diagrams, advice and warnings are compared with a separate model's, on
random trains, platforms and journeys. So are the times, the clashes and the periods. The proofs
don't rule out a panic. Damaged input is tested for that.
