# Notes

## Open questions about the spec
- **Should a short, faint tune with a sparse bass keep its beats?** At 88 a minute, one is counted three sixteenths at a time and gets none, though a narrower range finds it. tests/pauses.tests has that input. At any tempo, about 1 in 1,250 of the bands that its drawn test of a pause plays get fewer than their two stretches, so a new draw may fail. Mending this would change answers, so it's left as it is.

## Rules that must always hold
1. Whatever I mark, each beat comes after the one before it and lies inside the recording, and silence gets no beats.
2. A tracked stretch runs from its first beat to just past its last. Whatever I mark, no two neighbouring beats in it are closer or further apart than the tempo range I asked for.
3. Every confidence is a number from 0 to 1.
4. A loop starts on a beat, and ends exactly as many beats later as I asked for. A loop of bars begins and ends on a one, and holds exactly the whole bars that I asked for.
5. Whatever I mark, no loop crosses a stretch that is marked uncertain. Each ends at the tempo it began with, to within the tolerance I gave.
6. Loops don't overlap. While my array has room, an allowed loop is only left out if it overlaps one that I was given.
7. Short of running out of memory, no recording and no setting crashes my editor. An array that's as large as its count says is enough, and nothing is written past the returned count.
8. Each used mark is within 60 ms of a beat that's numbered 1, and an unused one changes nothing.
9. No break gets more beats than my limit, counted before any mark moves them. With no marks, carrying never moves or drops a beat that's found without it.
10. Two beats in a row with only the street end a tracked stretch, unless that break is carried.
11. When the bass is at least twice as strong on the beats as halfway between, high sound between the beats doesn't pull them off. This gives way to a used mark.
12. In the middle of a tune whose bass favors the beat, up to four bars of another bass line over a steady snare don't move the beat or misnumber it. Those bars may be uncertain, unless the bass is on the "and".
13. A band that comes nearer later doesn't lose more than four bars of the beats that it got without that.

Rules 11 and 12 have the limits that README.md gives under "Limits".

## Other rules that a user would notice
### Sound and the pulse
- An empty recording has no beats and no stretches, and isn't an error.
- A click that only goes one way has to be over 64 to count as sound.
- One missed beat doesn't lose the pulse, unless it's silent. A silent rest ends a tracked stretch even in the middle of a tune.
- The eight beats that a pulse needs have to be inside the tempo range. Silence may then cut them into shorter stretches.
- A sound that repeats 20 times a second or more is a buzz, and has no onsets. A machine that knocks more slowly than that may be tracked.
- An echo may add one beat at the end of a tune, where its last bar ends. A clap just ahead of a tune's first stroke may be taken for that stroke.

### The tempo
- Where two counts' bars repeat alike, a bass that favors the beat settles it. A few bars that would be counted another way keep the tune's tempo.
- At the edge of the tempo range a beat is moved by up to 20 ms to keep its spacing. If it needs more, the stretch ends there. So a band that's outside by under 1% may be tracked in short stretches. Their loops report the range's limit as their tempo, and may be about 20 ms too long or short.

### The bass
- A bass stroke's strength is its amplitude from 40 to 160 Hz. That upper edge is gentle, so where there's no bass, a snare with a strong body near 220 Hz may be weighed as one.
- The bass decides from a measured ratio of 1.85, so that noise doesn't turn away a band that's just twice as strong. A soft stroke that's buried under a far louder cymbal counts as none, and a quieter held note or rumble can drown strokes that are few.
- The bass is weighed over a whole run of the pulse, before silence or the tempo range cuts it into stretches. One lean is left out, if it's all that keeps the bass from deciding.
- The bass moves the beats by a sixteenth only when it's twice as strong there as on each of the other three. It then does so even where the snare has the beat.
- If the beat slips by half and the bass stays on the other side for five bars or more, the band has stumbled, which ends the stretch.
- Beats that leave their sixteenth or their tempo are only made uncertain if they're back in step within eight bars, with no pause. They're kept if the bass stays with them for five bars or more.
- The bars in these rules are of four beats, whatever bar length I pass.

### Marks
- A stretch's sixteenths are the three places between each two beats, and three more beyond each end. So a stray tap just beyond a tune moves the whole tune, if it's the first mark to reach it.
- A mark reaches the nearest of the beats that are found or filled in with no marks, or else the nearest sixteenth, and the earlier on a tie. Two marks may share a beat.
- A mark may put a beat where nobody plays. But it settles nothing if its sixteenth is silent or inside the next stretch, and leaves that to the next mark. If that one puts a beat within 60 ms of the earlier mark, the earlier one is used after all.
- A sixteenth that falls up to 20 ms before the recording begins is put on its first frame, so a recording that's trimmed to the one can be marked there.
- Each moved beat has the confidence of the beat that it moved from, even if it moves into a break.
- Silence and the tempo range cut a moved stretch as they do any other, though its pieces are kept however short they are. A piece with no mark of its own isn't numbered.

### Breaks and loops
- The 5% between a break's two sides is of the shorter time. A break lasts the nearest whole number of beats, or the smaller of two that are as near.
- Loops are ranked by their mean confidence, less 0.1 for each 1% by which their ends differ. Of two equals, the earlier comes first.
