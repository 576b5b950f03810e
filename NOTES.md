# Notes

## Open questions about the spec
None.

## Rules that must always hold
1. Pure white stays exactly white, so the background takes no ink.
2. A correction is accepted only if it reduces the error on patches that were left out of the fitting.
3. The SIMD code gives exactly the pixels, marks and counts of the plain fixed-point version, whether or not pixels are darkened or lifted.
4. On a printer whose colors change smoothly, grays, and skin from the darkest to the lightest, print closer to the picture than they did without the correction. A color that already printed well may end up to 2 ΔE further off. With `--darken`, errors are measured from the darkened color. Only a lifted pixel is excused.
5. Colors that the printer can't reach after any darkening and lift are marked, and so are lifted pixels. No mark goes on the picture that gets printed.
6. My original pictures and measurements are never overwritten, and a corrected picture keeps its size. The one exception is a file that `--replace` takes for an earlier result.
7. Without `--replace`, `apply` changes no picture, profile or readings that were there before it ran.
8. No profile is saved from swapped or negated columns, with more than 20 patches named, or from a named paper or all-neutral grays that I haven't vouched for.
9. Every left-out patch counts in the score, named or not.
10. A pixel with any channel at the knee or above, after any darkening, comes out in both results exactly as it does with no lift.
11. The lift never darkens a pixel, never takes one past the knee, and never puts two grays in the opposite order. That goes by the darkened colors.
12. Darkening never raises a channel, and never lowers one by more than N.
13. `--darken 0` gives the same bytes and lines as no `--darken`, and neither is slowed by the option's being there.
14. A picture to print is never beside another run's marked copy, or without one, even after a kill, a power cut, a disk error or overlapping runs.

## Other rules
- Colors are judged relative to the bare paper, so a tinted paper's tint isn't corrected. Errors are ΔE 1976.
- The CSV needs the columns patch, L, a and b, and each of the 150 patches once, in any order. L* is from 0 to 110, and a* and b* from -150 to 150. Patch 1 has to look like paper: L* of 80 or more, and chroma of 20 or less.
- A correction is refused if the weighted error doesn't fall by at least 0.01, if it stays above 6, or if the error on grays or on skin rises by more than 0.5. A printer that needs no correction is therefore refused one.
- It's also refused if any of the seven other ways to swap and negate a* and b* gives a strictly lower mean ΔE between all 150 readings, relative to the paper, and their patches' own colors. The readings are never repaired.
- A refusal saves nothing, so an earlier profile of that name stays as it was.
- A reading that's far from the fit counts for less in it, and sooner if it's a gray or a skin tone. A patch is named if, to print its reading, the correction would send a color more than 15 ΔE from the patch's own. So is a gray or skin patch that reads outside sRGB. Naming up to 20 patches other than the paper doesn't refuse the correction, but a left-out one still counts in the score, and can take it past the limit by itself.
- The paper is named if it's more than 2.5 ΔE from where the next four grays point, and black if it's more than 4.5. A named paper refuses the correction. `--trust-paper` lifts that one refusal, at any distance.
- Where several reasons to refuse apply, the fit's or the scores' is given first, then the columns', then the paper's, then too many named patches, then neutral grays.
- A patch that prints more than 2 ΔE outside sRGB isn't fitted, but still shows how far the printer reaches.
- A color is out of reach if some channel would need more than 4 levels past no ink or full ink. Each channel is clipped by itself, so a very strong color may print further off than it would with no correction.
- `--darken N` takes N from each channel of every pixel but a pure white one, stopping at 0. That color is then lifted, corrected and judged for reach. The floor and the knee don't depend on N.
- An N for `--darken` that isn't a whole number from 0 to 10 stops the run, with both limits in the message. It's checked before any file is read. If it's given twice, only the last counts, even if the first is bad.
- Darkening has no mark, count or line. In the marked copy, a pixel that's neither magenta nor green has the original's color, and not the darkened one.
- Shadows darker than the printer's black, as in black hair, are clipped and marked, unless `--keep-shadows` or `--shadows-to N` lifts them before they're corrected.
- The floor is one more than the lightest gray from 0 to 47 for which the correction, before clipping, gives any channel a level below 0. It's 0 if there's none.
- The knee is N, or else twice the floor. An N that isn't a whole number from twice the floor to 96 stops the run, with both limits in the message. It's checked after the profile and before the pictures. If it's given twice, only the last counts.
- A pixel whose brightest channel M is below the knee gets floor × (knee − M) ÷ knee, rounded down, added to each channel. It counts as lifted if that's 1 or more, even if it's still out of reach.
- The `Shadows:` line is printed once the output folders exist, so a run that can't make them doesn't print it.
- `apply` always writes the marked copy, even with nothing marked.
- Without `--replace`, a picture's earlier results don't stop the run if it's missing, can't be opened or isn't a usable BMP file. That picture fails alone. A pipe can't be looked at first, so its earlier results do stop the run.
- Without `--replace`, a file that takes a result's name during the run is kept, and that picture fails, unless the file holds that very result.
- `apply` does nothing if a picture other than a pipe is inside the output folder, if a result would replace a file that isn't an earlier result, if that folder's `marked` is a link, or if two pictures that exist have the same name, ignoring ASCII case. Otherwise a picture that fails is reported, the rest are corrected, and the exit code is 2.
- `apply` never follows or replaces a link at a result's name. That picture fails. A file at its other result's name counts as it would with no link.
- `apply` works on several pictures at once, but prints their lines in the order they were named, each once both of its files are on the disk. A pipe, a missing file or one that met a failure is dealt with last, so the lines after it wait until then.
- With `--replace`, a missing or unusable picture keeps its earlier results, and so does one with a read-only result. A replaced result keeps its permissions, but an unfinished picture may lose its picture to print, and those permissions with it.
- Runs that save in one output folder take turns, by a lock on its `marked` folder. A run waits for as long as that takes, and says so after 10 s. It doesn't hold the lock while it waits for a picture to come through a pipe. On a disk that has no locks, every picture fails.
- For a batch of 8 or more pictures, `apply` syncs the whole disk, and so also waits for what other programs have written to it.
- If `apply` is killed, or its output pipe is closed, it may leave hidden drafts in the output folder. Each is removed when that picture is next corrected.
- A color profile inside a BMP file is ignored, and copied unchanged.
- `chart` never replaces a file, and `fit` only replaces a valid profile. If the profile's name leads to anything but an ordinary file, such as a pipe, `fit` stops with exit code 2 before it reads anything. Its readings may come through a pipe, and so may `apply`'s profile.
- If both of `chart`'s names lead to one new file, it says that they have to be different. A link at either name already exists, even if it leads to nothing.
- A failed `chart` exits with 2, even if it only failed to print its line. It removes the files that it made, if they still hold what it wrote, and says so if the disk refuses.
