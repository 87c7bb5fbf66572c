# Notes

## Open questions about the spec
- **What are "raw samples"?** Taken to be signed 16-bit samples, with channels interleaved, and the whole recording in one call. An editor that holds 24-bit or float samples converts them first.
- **How quiet is silence?** Taken to be a thousandth of full scale (-60 dB) or less, on every channel. A rest that is that quiet gets no beat even in the middle of a tune, so it ends a tracked stretch.
- **Does an uncertain stretch have beats?** Taken as no, since they would be guesses.
- **How closely must a loop's ends match?** The caller says.

## Rules that must always hold
1. Each beat comes after the one before it, and lies inside the recording.
2. Within a tracked stretch, no two neighbouring beats are closer or further apart than the tempo range I asked for.
3. Silence gets no beats.
4. A loop starts on a beat and ends exactly as many beats later as I asked for.
5. A loop never crosses a stretch that is marked uncertain.
6. A loop ends at the tempo it began with, to within the tolerance I gave.
7. No recording and no setting crashes my editor, or writes past the arrays I passed.
