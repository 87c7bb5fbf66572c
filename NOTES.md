# Notes

## Open questions about the spec
- **What are "raw samples"?** Taken to be signed 16-bit samples, with channels interleaved, and the whole recording in one call. An editor that holds 24-bit or float samples converts them first.
- **How quiet is silence?** Taken to be a thousandth of full scale (-60 dB) or less, on every channel. A rest that is that quiet gets no beat even in the middle of a tune, so it ends a tracked stretch.
- **Does an uncertain stretch have beats?** Taken as no, since they would be guesses.
- **How closely must a loop's ends match?** The caller says.

## Rules that must always hold
1. Each beat comes after the one before it, and lies inside the recording.
2. Within a tracked stretch, no two neighbouring beats are closer or further apart than the tempo range I asked for.
3. Silence gets no beats.
4. A loop starts on a beat and ends exactly as many beats later as I asked for.
5. A loop never crosses a stretch that is marked uncertain.
6. A loop ends at the tempo it began with, to within the tolerance I gave.
7. Short of running out of memory, no recording and no setting crashes my editor, or writes past the arrays I passed.

## Other rules that a user would notice
- The pulse has to be held for eight beats before any of them is reported. Silence or the tempo range may then cut that run into shorter stretches.
- One missed beat doesn't lose the pulse, unless it's silent. Two in a row do.
- The first and last beat or two of a tune are left out if they're much less sure than the rest.
- A band that's outside the tempo range is marked uncertain, unless half or double its tempo is inside.
- At the edge of the tempo range a beat is moved by up to 20 ms to keep its spacing. If it needs more, the stretch ends there.
- The slowest and fastest tempos may be equal only if that tempo is a whole number of frames.
- Loops are ranked by their mean confidence, less 0.1 for each 1% by which their ends differ. Of two equals, the earlier comes first.
- An empty recording has no beats and no stretches, and isn't an error.
