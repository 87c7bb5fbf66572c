# Notes

## Open questions about the spec
- **Should a short, faint tune with a sparse bass keep its beats?** At 88 a minute, one is counted three sixteenths at a time and gets none, though a narrower range finds it. tests/pauses.tests has that input. At any tempo, about 1 in 1,250 of the bands that its drawn test of a pause plays get fewer than their two stretches, so a new draw may fail. Mending this would change answers, so it's left as it is.

## Rules that must always hold
1. Each beat comes after the one before it, and lies inside the recording.
2. Within a tracked stretch, no two neighbouring beats are closer or further apart than the tempo range I asked for.
3. Silence gets no beats.
4. A loop starts on a beat and ends exactly as many beats later as I asked for.
5. A loop never crosses a stretch that is marked uncertain.
6. A loop ends at the tempo it began with, to within the tolerance I gave.
7. When the bass is at least twice as strong on the beats as halfway between, high sound between the beats doesn't pull them off. This gives way to a used mark, and has the limits that README.md gives under "Limits".
8. Short of running out of memory, no recording and no setting crashes my editor, or writes past the arrays I passed.
9. A tracked stretch runs from its first beat to just past its last.
10. Every confidence is a number from 0 to 1.
11. Loops don't overlap. While my array has room, an allowed loop is only left out if it overlaps one that I was given.
12. An array that's as large as its count says is enough, and its items past the returned count are left alone.
13. A loop of bars begins and ends on a one, and holds exactly the whole bars that I asked for. Rules 5, 6 and 11 apply to it too.
14. Each used mark is within 60 ms of a beat that's numbered 1, and an unused one changes nothing.
15. Rules 1, 2, 3 and 5 hold whatever I mark.
16. No break gets more beats than my limit. That counts the beats that are filled in, before any mark moves them.
17. With no marks, carrying a break never moves or drops a beat that's found without carrying.
18. Two beats in a row with only the street end a tracked stretch, unless that break is carried.
19. In the middle of a tune whose bass favors the beat, up to four bars of another bass line over a steady snare don't move the beat or misnumber it. Those bars may be uncertain, unless the bass is on the "and". This has the limits that README.md gives under "Limits".
20. A band that comes nearer later doesn't lose more than four bars of the beats that it got without that.

## Other rules that a user would notice
- Samples are signed 16-bit, with channels interleaved, and the whole recording comes in one call.
- Silence is a thousandth of full scale (-60 dB) or less to either side of a steady level, on every channel. So a recorder's offset doesn't count, and a click that only goes one way has to be over 64. A rest that is that quiet gets no beat even in the middle of a tune, so it ends a tracked stretch.
- An uncertain stretch has no beats.
- A sound that repeats 20 times a second or more is a buzz, and has no onsets. A machine that knocks more slowly than that may be tracked.
- A bass stroke's strength is its amplitude from 40 to 160 Hz. The bass decides from a measured ratio of 1.85, so that noise doesn't turn away a band that's just twice as strong. A soft stroke that's buried under a far louder cymbal counts as none. A held low note or a rumble only takes away the bass's say if it's nearly as loud as the strokes, or less so if those are few.
- The bass moves the beats by a sixteenth only when it's twice as strong on that sixteenth as on each of the other three. So a bass that plays mostly on one sixteenth is followed there, even where the snare has the beat.
- A lean of up to four bars doesn't move the beat, and one is left out when the bass is weighed, if it's all that keeps the bass from deciding. If the beat slips by half and the bass stays on the other side for five bars or more, that's a stumble by the band, which ends the stretch. These bars are of four beats, whatever bar length I pass.
- If the beats leave their sixteenth or their tempo with no pause, and are back in step within eight bars, those between are uncertain. They're kept if the bass stays with them for five bars or more. So a band that really plays a few bars that way loses them too.
- The low band's upper edge is gentle, so where there's no bass, a snare with a strong body near 220 Hz may be weighed as one.
- The bass is weighed over a whole run of the pulse, before silence or the tempo range cuts it into stretches.
- If even eighths or sixteenths let a tune be counted three, five, six or seven sixteenths at a time, the count whose bars repeat best wins, even if that's outside the tempo range. Where they repeat alike, a bass that favors the beat settles it. A few bars that would be counted another way keep the tune's tempo.
- The pulse has to be held for eight beats, inside the tempo range, before any of them is reported. Silence may then cut that run into shorter stretches.
- A strong echo of a crowd is a pulse if it keeps time for eight beats.
- One missed beat doesn't lose the pulse, unless it's silent. Two in a row do, unless that break is carried. That includes a line so sparse that it has no stroke on two of the beats that are followed, or between them.
- The first and last beats of a tune are left out if they're much less sure than the rest. That's usually a beat or two, and at most eight at each end of a run of the pulse.
- An echo may add one beat at the end of a tune, where its last bar ends. A clap just ahead of a tune's first stroke may be taken for that stroke.
- A band that's outside the tempo range is marked uncertain, unless half or double its tempo is inside.
- At the edge of the tempo range a beat is moved by up to 20 ms to keep its spacing. If it needs more, the stretch ends there. So a band that's outside by under 1% may be tracked in short stretches. Their loops report the range's limit as their tempo, and may be about 20 ms too long or short.
- The slowest and fastest tempos may be equal only if that tempo is a whole number of frames.
- Loops are ranked by their mean confidence, less 0.1 for each 1% by which their ends differ. Of two equals, the earlier comes first.
- An empty recording has no beats and no stretches, and isn't an error.
- A bar has 2 to 12 beats, and marks strictly increase and lie inside the recording. Those are checked in that order after the settings, and the bar's length is checked even if there are no marks.
- A mark reaches the nearest beat within 60 ms, of those found or filled in with no marks, or failing that the nearest sixteenth within 60 ms, the earlier on a tie. A stretch's sixteenths are the three places between each two beats, as the band swings them, and three more beyond each end.
- The first mark to reach a stretch settles it. If that's at a sixteenth, all the stretch's beats move to that sixteenth, in the band's timing. A stretch that no used mark reaches keeps its beats.
- A mark may put a beat where nobody plays, unless it's silent there. So a stray tap on one of the three sixteenths just beyond a tune moves the whole tune, if it's the first mark to reach it.
- A mark settles nothing if its sixteenth is silent or inside the next stretch, and leaves that to the next mark. If that one puts a beat within 60 ms of the earlier mark, the earlier one is used after all.
- A moved stretch has a beat beyond its old first or last only where a mark reaches that place. Each moved beat has the confidence of the beat that it moved from.
- A sixteenth that falls up to 20 ms before the recording begins is put on its first frame, so a recording that's trimmed to the one can be marked there.
- Silence and the tempo range cut a moved stretch as they do any other, though its pieces are kept however short they are. A piece with no mark of its own isn't numbered.
- A mark is used if it ends up within 60 ms of a beat. Its beat is the nearest, the earlier on a tie, and two marks may share one.
- Beats are numbered on from each used mark, and back from a stretch's first, but never across an uncertain stretch. A later mark may cut the bar before it short, and no loop of bars has such a bar. Where there's no count, the number is 0.
- The limit on the beats that are filled into one break is from 0 to 16, and is checked after the marks. At 0 nothing is carried, as in the calls that take no limit.
- A break is an uncertain stretch between two tracked ones of at least five beats each, as they're found with no marks and nothing carried. One beat is the mean of the last four gaps before it and the first four after it.
- The band came back in time if the longer of those two times is at most 5% over the shorter, and from the last beat before the break to the first after it is within 60 ms of the nearest whole number of beats, which is two or more. Of two numbers that are as near, it's the smaller.
- If so, and no more beats are missing than the limit, they're filled in evenly, to within a frame, with confidence 0. The break and its neighbours become one tracked stretch, which marks, numbers and loops treat as any other. A break that isn't carried stays uncertain, and gets no beats.
- A break isn't carried if it's silent where a beat would go, or if its even beats would be outside the tempo range.
- A mark that moves a stretch moves the last beat before a carried break into it, with its own confidence.
- In a carried break, the sixteenths keep the swing that the band had before it, whatever is heard there.
