# Where Your Coach Will Stop

`coachstop` makes the notices that tell passengers where to stand on a platform. It's for a timetable
editor, who draws each train and each platform as text, and writes down the trains' journeys. The
program follows every coach as its train reverses, divides or joins another. For each stop it prints a
diagram, the sectors to wait in, and a warning for any door that stops beyond the platform. It does so
in each of the editor's languages.

## A first timetable

This is [examples/dividing.txt](examples/dividing.txt):

```
# A train that leaves Bern for Brig, and sends its last coach from Spiez to Thun.

platform Bern, 1
  |<-----A------|------B------|------C------|
platform Spiez, 3
  |<-----A------|------B------|---C--|
platform Brig, 7
  |<-----A------|------B------|
platform Thun, 2
  |<-----A------|------B------|

train RE 1
  <[: 11 1st :][: 12 2nd :][: 21 2nd bike :]
   \________ Brig ________/\_____ Thun ____/

journey RE 1
  stop Bern, 1
  stop Spiez, 3
  split 21 as R 11
  stop Brig, 7

journey R 11
  reverse
  stop Thun, 2
```

A *platform* is a ruler with lettered sectors, and a train stops with its front at the `<`. A *train*
is a row of coaches, whose doors are `:`, and a bracket below each coach says where it's going. A
*journey* lists what a train does. Here a *split* uncouples coach 21, which goes on as a train of its
own. A *join* does the opposite, and couples two trains into one.

The words on a notice come from a file of phrases. From the top of this project, these commands build
the program and print the English notices for Spiez:

    stet build -o tmp/coachstop
    tmp/coachstop examples/phrases.txt examples/dividing.txt -l en -s Spiez

```
RE 1 at Spiez, platform 3

  |<-----A------|------B------|---C--|
   <[: 11 1st :][: 12 2nd :]
    \________ Brig ________/

  To Brig
    1st class: sector A (coach 11)
    2nd class: sector B (coach 12)

R 11 at Spiez, platform 3

  |<-----A------|------B------|---C--|
                            [: 21 2nd bike !]>
                            \____ Thun _____/

  To Thun
    2nd class: sector B (coach 21)
    Bicycles: sector B (coach 21)

  ! Coach 21: door 1 (from the front) stops beyond the platform.
```

Leave out `-l en -s Spiez` to get every notice, in all four languages.

## What you write

The input is made of sections, which may be spread over any number of files. A section is a heading at
the margin, with indented lines below it. Trains and platforms are drawn to one scale, so a column is
the same length in all of them. [examples/](examples) also has a longer train that reverses and
divides, and two that join.

A line that begins with `#`, after any indent, is a comment. A `#` after other text on a line doesn't
begin a comment. So `join RE 2 as IC 9  # from 2027` calls the train "IC 9 # from 2027".

Lines end with LF or CRLF. A comment is refused if more text follows a CR, a vertical tab, a form
feed, U+0085, U+2028 or U+2029 in it, since that text would look like a line and never be read.

### Platforms

```
platform Spiez, 3
  |-<---A------|------B------|------C----|  >
```

The platform lies between the outer bars, and each sector has a capital letter. A train heading
left stops with its arrow under `<`, and one heading right under `>`. A platform has one mark or
both, and a mark may be beyond its end.

### Trains

```
train RE 1
  <[Loco][: 11 1st :][: 12 2nd bike :][: 21 2nd :]
         \___________ Brig __________/\___ IO ___/

abbreviation IO = Interlaken Ost
```

The arrow, at either end, is the front. Inside a coach come its number, and its *offers*: any of
`1st`, `2nd` and `bike`. Nobody is sent to a vehicle with no offer, and it needs no bracket. Such
vehicles may share a name, as in `<[Loco][: 11 2nd :][Loco]`, whether they're drawn that way or joined.
A passenger coach has its number to itself.

An abbreviation stands for a station in a bracket that's too narrow for its name. If none fits, the
name is cut short with "…". But if what's left is also how the name of another station with a platform
begins, in the notice's language, nothing is printed and you're asked for an abbreviation. Only the
notices that you chose to print count.

You see the train from above, with the platform along the top. `:` is a door on both sides, `'` one
on the upper side only, and `.` one on the lower side only. In the output, `!` is a door beyond the
platform, and a coach has its bracket only if passengers can get off it at that station.

For advice and brackets alike, only a coach's next call at a station counts, whichever platform that's
at. If none of its doors opens on to the platform then, it can't take you there from here. Notices
after that call go by the following one.

### Journeys

`journey RE 1` moves that train on, by these lines:

| Line | Meaning |
|-|-|
| `stop Spiez, 3` | Run on to that platform. If it has two marks, end the line with `<` or `>`. A time comes after that: `stop Spiez, 2 < at 10:32`. |
| `leave 10:36` | Straight before a `stop` of the same journey: wait here until then. It needs times. |
| `reverse` | Leave this station with the other end in front. |
| `split 21 22 as R 11` | Uncouple these vehicles, from either end. `journey R 11` takes that *portion* further. |
| `join IC 5` | Straight after a `stop`: pull up against IC 5, which is standing there, instead of at the mark. Both go on as IC 5, in its direction. `join IC 5 as IC 9` gives a new name. |

Journeys run in the order that they're written, and a train may have several. So for a join, bring
the first train as far as the station, and then the second.

Each name in a `split` stands for one vehicle, in any order. So `split 21 Loco as R 11` takes the Loco
beside coach 21 and leaves any other. Two Locos are `Loco Loco`, and `split Loco` leaves the second of a
coupled pair on the train, with no warning. A name that's listed more often than the train has it takes
all that there are.

If the names fit both ends of the train, add `<` for the left end or `>` for the right, as it stands
under this platform's ruler: `split Loco < as L 1`. Without that, the split is refused.

### Times

Either every stop has its time of arrival, or none has. A time is written as `9:05` or `09:05`, up
to `47:59`. `24:10` is ten past midnight that night, and a notice shows it as `00:10`.

Without a `leave`, a train leaves in the minute that it arrived. A joined train counts as arriving
when its later part did, and a portion when the train that it was split from did. Each portion
leaves at its own time. A train can't leave before it arrives, and takes at least a minute to its
next stop. For a join, it has to arrive at least a minute after the standing train.

Each platform has one track, which runs on beyond both ends. A vehicle stands on its columns, `[` to
`]`, from the minute of its own arrival through the minute that its train leaves. A train that ends
is taken away after the minute that it counts as arriving.

| A train that | Needs |
|-|-|
| is at its first stop | its own columns |
| arrives at a later one, also for a join | its own columns, and all of the track behind it |
| leaves | all of the track ahead of the arrow on its notice |

If another train's vehicle stands there in that minute, it's a mistake, whichever notices you chose.
Otherwise trains may share a platform.

    coachstop: day.txt:12: R 11 can't leave Spiez, 3 at 10:35, because RE 1 is in the way

### Languages

`language de` is followed by lines such as `to = Nach {stations}`. Start from
[examples/phrases.txt](examples/phrases.txt), which has all thirteen phrases in German, French,
Italian and English. A language needs every phrase, though `departs` and `arrives` only if the stops
have times. A phrase has to keep all of its `{blanks}`.
`{sectors:Sektor|Sektoren}` chooses a singular or a plural, and `station Thun = Thoune` translates
a name.

In no language may two stations share a name, or an abbreviation be another station's name. Either is
a mistake, whichever notices and languages you choose. Only stations with a platform count, and an
abbreviation may be its own station's translation.

## Running it

`coachstop` reads the files that you name, or else standard input. It prints a language at a time, with
the notices in the order of the journeys. It prints them all, unless you choose some:

| Option | What it chooses |
|-|-|
| `-l NAME`, `--language NAME` | The notices in that language. |
| `-s NAME`, `--station NAME` | The notices at that station. |
| `-t NAME`, `--train NAME` | The notices of that train. |
| `--from TIME`, `--until TIME` | The notices in that period, ends included. |

`-l`, `-s` and `-t` can be repeated. Each notice that matches any `-s` and any `-t` is printed once, in
the usual order. If one of those names has no such notice, before any period is applied, nothing is
printed, and it exits with 2 and gives that name.

If the stops have [times](#times), each notice has one below its title, as in `Departs 10:02`, or
`Arrives 11:40` for a train that ends. Within each language the notices come in that order, and ties
in the order of the journeys. `--from 9:00` and `--until 24:30` work alone or together, and the advice
still covers later stops. They're refused if the input has no times, or if they leave no notice.

Where a join takes a train's name away, `-t` with that name also chooses each notice of that stop
that shows any of its vehicles. Where a train is divided, `-t` with the name that it has then also
chooses each notice of that stop that shows a vehicle split from it. Either way, later stops are found
only under the new name.

The exit code says how the run went:

| Code | Meaning |
|-|-|
| 0 | The notices were printed. |
| 1 | The input has a mistake. The message names the file and line, or the station that needs an abbreviation. |
| 2 | An option is wrong or chooses nothing, or a file is unreadable or named twice. |
| 3 | Some output was lost. |

A file only counts as named twice if it's spelled the same way. With two spellings of one path, or a
copy, its journeys are run twice.

A day of 11,400 trains with 20 stops each takes about 10 seconds in one language, and 1.1 GB of memory.
A train with very many stops is slow, since each notice looks at all the stops ahead. So 36,000 notices
take 2 seconds if the trains have 20 stops, and about a minute if they have 1,440.

## What's proved, and what's tested

Stet's prover has shown that some rules hold for every input. The others are tested, on examples and on
random timetables. `stet prove --thorough` checks the proofs, and `stet test --thorough --scripts` runs
the tests. [NOTES.md](NOTES.md) lists the rules that must always hold, and the finer points.

### Proved

These hold of each move, for every train and platform:

- A reversed train reaches the next platform with its order and its doors flipped, and each coach
  has its old number.
- A stop puts the train's front at the mark, and a join puts it against the end of the standing
  train that it meets.
- A reversal, a split or a join loses and doubles no coach, and moves none that was standing.
  A train can be divided between any two of its vehicles, and any two trains can be coupled unless
  one has a vehicle with the number of a passenger coach in the other.
- A split takes one vehicle for each name that it lists, as far as the train has that many, and no
  others. It's made exactly when they fit just one end, or the end that its arrow gives, and some of
  the train is left.

These hold of whole journeys, in any timetable that's accepted:

- No coach is lost, and none appears that wasn't drawn. No coach is ever in two trains at once, and
  a passenger coach is the only vehicle in its train with its number. So the number that you're
  sent to belongs to just one vehicle.
- Each coach makes exactly the stops that the journeys give it, in that order, through any splits and
  joins. Its train ends at the last of them, and at no other. Where vehicles share a name, which of
  them a journey's `split` line takes is only tested. [src/trail.stet](src/trail.stet) says what each
  line means for a coach.
- No coach goes back in time: through any splits and joins, it arrives at each of its stops after it
  has left all the earlier ones. That it never leaves before it arrives is checked on every run.

This holds of names, in any timetable that's accepted:

- In no language do two stations with a platform have the very same name, and the label that's chosen
  for one's bracket is never the name of another.

This holds, given a list of where and when trains stand, arrive and leave:

- The check of the track fails exactly when another train stands on a column that one needs to
  arrive or leave. So a train that passes it doesn't come to rest on another, or run in or out
  through one. Making that list from the journeys is only tested.

These hold, given where each train stands at each station:

- The check of a train's brackets fails exactly when one of its coaches doesn't stop at its
  bracket's station after its first stop.
- The coaches chosen for a passenger are exactly those that have the class or the bicycle space,
  have a door on to this platform, and at their next call at the passenger's station are still open
  and have a door on to the platform. So you can get off the first time that the coach gets there.
  Any trip to another station that has such a coach gets advice.
- The sectors chosen are exactly those that a door of one of those coaches opens on to, each once
  and in alphabetical order. No two sectors of a platform overlap or share a letter.
- The doors chosen for a warning are exactly those that are in none of the platform's sectors.
- In a diagram, the column of the ruler where a door stops has a `!` below it exactly when that
  door is beyond the platform.
- The brackets chosen for a diagram give a passenger coach its own destination and no other, and
  do so exactly when it has a door on to the platform at its next call there.
- The label chosen for a bracket is its station's name or one of its abbreviations, and it fits if
  any of those does.

### Only tested

- The rulers, trains, journeys and phrases are read as they're written, and no comment hides a line.
- A sound timetable is accepted, every journey is run, and every train's brackets are checked.
- A journey puts the moves together so that each train stands at the right mark and the right way
  round, and each coach keeps its doors, classes and destination.
- Each stop has the times that were written for it, and its notice shows the right one.
- The track check is given every train's stays, arrivals and departures, in the right columns.
- Times change nothing in a notice but the line below its title, so never a coach or a sector.
- The coaches, sectors and doors that were chosen all appear in the printed sentences.
- Names that differ only in their spacing are refused too, and names that don't clash are accepted.
- A name is cut short only where it can't be taken for another station's.
- The options choose the right notices, in the right order, and a file that's named twice is refused.
- Without `-s` or a period, `-t` reports every door that's beyond a platform as that train arrives.
- The rest of a diagram is drawn in the right columns, brackets included, and names are translated.

Besides examples, the printed diagrams, advice and warnings are compared with a separate model's, on
random trains, platforms and journeys. So are the times, the clashes and the periods. The proofs
don't rule out a panic. Damaged input is tested for that.

Each subject's tests are together in src/, in a file such as selection.tests, station_names.tests or
times.tests. The model is in [src/model/](src/model), and the scripts in [test/](test) try the built
program.
