# Reviews

## 2027-01-07, at 7a6d456

I called the library through C, on synthetic sound only, and found two bugs. Neither breaks a proved rule.

### The band in these inputs
The recording is mono at 48 kHz, and the range is 85 to 140. There are no marks, the limit is 0 and the tolerance is 15, unless I say otherwise. The band has 1 s of street before it and after it, and the street is white noise that peaks at 400 from start to end. It's the band of case 7 in the ticket on breaks. Each character is a sixteenth, and a digit is the stroke's strength in ninths.

    beat       1   2   3   4    1   2   3   4
    bass drum  9.....8...8..... 9.....8.....9.7.
    snare      7227227272272272 7227227272272272
    cymbal     ..9...9...9...9. ..9...9...9...9.

At full strength, t seconds after its stroke, the bass drum is 9000 exp(-t / 0.07) sin(2 pi 62 t). The snare is white noise that peaks at 7000 exp(-t / 0.03), and the cymbal at 7000 exp(-t / 0.1).

### Bug 1: at some tempos inside the range, a clear and steady band gets no beats, or beats at a wrong tempo
- **Input:** the band plays 96 beats at 138 a minute.
- **Right answer:** one tracked stretch at 138. SPEC.md promises the beats through the syncopation, and README.md only warns that this band may be followed half a beat off. At 137 and at 139 it gets 94 beats with confidence over 0.9, and so it does at 138 if the range is 100 to 140.
- **What it did:** it gave no beats and no loops, with each of 20 draws of the noise. `find_loops` prints only `0.00 to 43.74 s uncertain`. A mark on beat 8, at frame 214,957, is unused.

With no cymbal and a plain snare of `4.4.9.4.`, the answer can be wrong as well as missing:

| Band's tempo | What it did |
|-|-|
| 133 or 136 | It found all 96 beats, which is right. |
| 134 | It found none. |
| 135 | It tracked 55 beats at 90 a minute, half of them off the beat, with confidence about 0.55. It suggested three loops of "16 beats" that each hold 24, such as frames 79,920 to 591,840. |

This doesn't need a band that plays like a machine. I drew 100 of those tunes from 128 to 138, with strokes up to 7 ms out and a tempo that wanders by up to 0.4 a bar. Of them, 46 had a stretch at a wrong tempo, and 5 more lost over a quarter of their beats. With a snare of `3333933333339333`, 24 had no beats, 12 had a wrong tempo, and 11 lost over a quarter. All 200 were right with a range of 100 to 140.

It happens at the slow end too. With the first snare and a cymbal of `.9..`, the band is right at 86 and at 90. At 87, 88 and 89 it's tracked at 116 to 119.

### Bug 2: a pause of over two beats is tracked through at a limit of 0, though the band comes back out of time
- **Input:** the band plays 48 beats at 100 a minute, pauses for 1.32 s, and plays 48 more from the top. So it rests for two beats, and comes back 120 ms late. Only the street is heard from its last stroke, at 29.65 s, until 31.12 s.
- **Right answer:** two tracked stretches with an uncertain one between them, and no loop of 64 beats. NOTES.md says that two missed beats in a row lose the pulse unless that break is carried. The limit is 0, and no limit would carry a band that's over 60 ms late. With no cymbal and a bass of `9.......8....... 9.....8.....9...`, that's the answer it gives.
- **What it did:** it gave one tracked stretch of 96 beats, with two in the pause, at frames 1,446,960 and 1,477,920. It suggested a loop of 64 beats across the pause, from frame 955,200 to 2,803,920, with confidence 0.91. With a mark at 278,400, the count runs on through the pause, and the one loop of 16 bars takes it in.

It gave one stretch for each pause that I tried from 1.10 to 1.35 s, with 10 draws of the noise each. That's from 100 ms early to 150 ms late. A rest of exactly two beats was tracked through at nearly every tempo from 86 to 139.

### Gaps for the owner to decide
README.md or NOTES.md names each of these. I saw them all, and they could hurt a user.
- **With a mark, a break can get one more beat than the limit.** Take that band at 100, with a break of 2.4 s, a limit of 6 and a mark at 278,400. There are 7 beats in the frames that were uncertain. The ticket's rule on the limit makes no exception for marks. The extra beat is on the band's time.
- **One stray tap outweighs any number of good ones.** A tap 150 ms before a tune's first stroke moved the whole tune a sixteenth early. Three good marks after it were unused, and the loops had confidence 0.95 or more.
- **A pause between two tunes may be carried.** At a limit of 16, 8 of 40 pauses from 1 to 5 s were. After one of 3 s, the second tune's one was numbered 2, and a loop of 16 bars ran from one tune into the other.
- **The loops may leave out the break,** though that's what the club most wants to practice. In the ticket's case 2, neither loop of 8 bars takes it in, and the caller has no way to ask for one that does.
- **A break in time isn't carried** if it's dead silent, or if a band at 140 comes back 30 ms early with a range that ends at 140. Nothing tells the caller why.
- **A good mark can leave swung beats late.** With triplet swing, and both bass and cymbal on `...9`, most moved beats were 40 to 48 ms late, with confidence 0.99.
- **A wrong pulse can look as sure as a right one.** A machine that knocks 14 times a second was tracked at 120, with confidence 0.88, and got loops. A held low note as loud as the bass drum let a cymbal put every beat on the "and", with confidence 1.00.

This one isn't named. I don't count it as a bug, since the rhythm could fairly be heard in 6/8:
- **A quick waltz with eighths on the snare is counted in twos.** At 132, with a bass of `9...........`, a snare of `7.3.` and no cymbal, it's tracked at 88 with confidence 0.99. With a mark and a bar of 3, each loop of "4 bars" holds 6. That happens at nearly every tempo from 127 up.

### What else I tried
- **Known answers:** about 6,000 drawn bands with breaks, marks and swing, some with horns or a late return. I also swept 84 drum lines over each tempo from 86 to 139, and tried other meters and sudden changes of tempo.
- **Changing one argument:** on 2,000 drawn parades, leaving out the unused marks changed nothing, and a stretch with no used mark near it kept its beats. A mark split a stretch in about 1 parade in 25, as NOTES.md allows where the tempo range or silence cuts it.
- **Edges:** rates from 8 to 768 kHz, 64 channels, recordings of 0 frames and up, rests of 1 to 17 beats, a range of one tempo, and the longest loop that can be asked for. Nothing panicked. The band of the ticket's case 1 was tracked at tempos from 22 to 400 a minute, but not at 580, where its sixteenths count as a buzz.
- **Size:** four hours of mono at 8 kHz took 3.5 s, or 4.8 s with carrying and 1,440,000 marks, or 10 s with a range of 20 to 600. Time grew in step with length.
- **The small caller:** README.md's three examples print what it shows. A misplaced `--carry`, a folder and a pipe are each refused with a message.

## 2027-01-07, a second review, at e39ee62

The code is as it was for the review above, so I didn't try its two bugs again. That review mostly kept one drum line through a tune, so I changed the line or the loudness partway. I called the library through C, on synthetic sound only, and found three more bugs. None breaks a proved rule.

### The band in these inputs
The recording, the settings and the drums' sounds are as above, but the band is that of the ticket's case 1, with no cymbal. Beats are counted from 0, and the band's tempo never changes. Where the bass drum changes its line, the snare plays on as before, and the bass then takes its usual two bars from the top.

    beat       1   2   3   4    1   2   3   4
    bass drum  9.......8....... 9.....8.....9...
    snare      7227227272272272 7227227272272272

### Bug 3: a few bars of bass in threes add beats to a tune, and put the count out with no warning
- **Input:** the band plays 112 beats at 101 a minute. For beats 48 to 63, the bass drum strikes every third sixteenth, as `9..9..9..` and so on. One mark is at frame 276,119, which is beat 8, and I ask for loops of 4 bars of 4.
- **Right answer:** beats at 101 throughout, with beat k numbered k mod 4 + 1, or else an uncertain stretch at those four bars. SPEC.md promises the steadiest chain of beats through the syncopation, and the snare never leaves the beat. With a range of 85 to 125, it follows these same samples at 101 throughout.
- **What it did:** it gave one tracked stretch with confidence 0.93, which jumps to 135 a minute and back, and has 116 beats where the band played 111. From beat 64 to the end, each one is numbered 2. Two of the five loops then begin on beat 4 of a bar, such as frames 2,186,400 to 2,642,640. A third, from 1,502,160 to 1,844,400, holds 3 bars and not 4, and is reported at 134.8 a minute with confidence 0.93.

That figure gave false beats at 31 of the 54 tempos from 86 to 139: all from 86 to 105, and most from 127 up. Usually the tune was also cut, so the count was lost and not wrong. I also drew 100 tunes from 88 to 104, with strokes up to 7 ms out and a wandering tempo. Four bars of threes gave false beats in 98, and a wrong count in 11. For three bars that was 77 and 6, and two bars did no harm.

### Bug 4: a lean of four bars moves the beat, and cuts the tune in three
- **Input:** the band plays 208 beats at 100 a minute. For beats 96 to 111, the bass drum plays `..9.` in each beat.
- **Right answer:** one tracked stretch, on the beat. NOTES.md says that a lean of up to four bars doesn't move the beat, and README.md adds that it doesn't break the stretch. Over the whole tune, the bass is 2.5 times as strong on the beats as halfway. If the bass's usual line is a plain `9...`, that's the answer it gives.
- **What it did:** it gave three tracked stretches. The middle one, from 58.30 to 67.90 s, has 17 beats that are all on the "and". Its best loop of 8 beats, from frame 2,884,800 to 3,115,200, is half a beat off, with confidence 1.00. With a mark at 278,400, the count stops at the lean, and a limit of 16 doesn't join the pieces.

That happened with each of 20 draws of the noise, at 53 of the 54 tempos from 86 to 139, and with 400 beats on each side. Three bars of `...9` do the same at all 54, a sixteenth early.

### Bug 5: a distant band loses a minute of beats if it's heard more clearly later
- **Input:** the band plays 384 beats at 100 a minute, with a bass of `9.......8.......`. For the first 128, both drums are at a fiftieth of their strength.
- **Right answer:** about the same beats in that first part as when the same samples are cut off at 77.7 s, before the loud part. That gives 101 true beats, with confidence 0.64, and five loops of 16. NOTES.md says that the less sure beats that are left off a tune's ends are "a bar or two".
- **What it did:** it marked all 32 bars as uncertain, from 0.00 to 77.80 s. Marks there are unused, and a limit of 16 doesn't help.

Of 20 draws of the noise, 12 lost the whole first part, though each got 47 beats or more when cut off. At 3% of full strength the worst went from 117 beats to 40. This is the mildest of the three, since it gives no wrong beat.

### Gaps for the owner to decide
These follow from rules in README.md or NOTES.md, and the review above doesn't list them.
- **Two bars of playing between breaks get no beats.** Their edges are left out, and fewer than eight beats remain. With four breaks of a bar, each followed by two bars of the band, 40 beats in a row were uncertain even at a limit of 16. With three bars after each break, all were carried.
- **A break of four bars may not be carried at any limit.** A beat or two beside it may count as missing, and the limit stops at 16.

### What else I tried
- **Changes within a tune:** stop-time, rolls, breaks that begin with a hit, stumbles of 100 to 450 ms, and tempos that jump or ramp. These were followed or marked as uncertain, with at most one stray beat at the join. A band that plays only off the beat for bars on end, snare and all, is followed there.
- **Other sound over the band:** horns, a sousaphone, wind, gusts, whistles, claps and bumps on the microphone. Only a horn or a sousaphone that's louder than the drums gave more than three false beats.
- **Changing the range:** five drum lines at nine tempos from 50 to 210, each with six ranges around it, were all right.
- **The C interface:** eight threads with 64 KB stacks, some with another rounding mode, found beats and read one shared track at once, and all agreed. Empty slices may be null, and 150 calls leaked nothing.
- **Size:** seven hours of stereo, which is over 2^31 samples, took 30 s, and gave just 420 times the beats of the minute that it repeats.
