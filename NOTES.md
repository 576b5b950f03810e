# Notes

## Open questions about the spec
None.

## Rules that must always hold
1. Pure white stays exactly white, so the background takes no ink.
2. A correction is accepted only if it reduces the error on the patches that were left out of the fitting. Every one of them counts in that score, named or not.
3. The SIMD code gives exactly the pixels, marks and counts of the plain fixed-point version, whether or not pixels are darkened or lifted.
4. On a printer whose colors change smoothly, grays, and skin from the darkest to the lightest, print closer to the picture than they did without the correction. A color that already printed well may end up to 2 ΔE further off. With `--darken`, errors are measured from the darkened color. Only a lifted pixel is excused.
5. Colors that the printer can't reach after any darkening and lift are marked, and so are lifted pixels. No mark goes on the picture that gets printed.
6. A picture to print is never beside another run's marked copy, or without one, even after a kill, a power cut, a disk error or overlapping runs.
7. My original pictures and measurements are never overwritten, and a corrected picture keeps its size. `apply` changes no picture, profile or readings that were there before it ran. The one exception is a file that `--replace` takes for an earlier result.
8. No profile is saved from swapped or negated columns, with more than 20 patches named, or from a named paper or all-neutral grays that I haven't vouched for.
9. The lift never darkens a pixel, never takes one past the knee, and never puts two grays in the opposite order. A pixel with any channel at the knee or above comes out in both results exactly as it does with no lift. All of that goes by the colors after any darkening.
10. Darkening never raises a channel, and never lowers one by more than N. `--darken 0` gives the same bytes and lines as no `--darken`, and neither spends any time on darkening.

## Other rules
These are the ones that neither SPEC.md nor README.md gives.

### chart
- If both names lead to one new file, `chart` says that they have to be different. A link at either name already exists, even if it leads to nothing.
- A failed `chart` exits with 2, even if it only failed to print its line. It says so if the disk refuses to remove a file that it made.

### fit
- The CSV needs the columns patch, L, a and b, and each of the 150 patches once, in any order. L\* is from 0 to 110, and a\* and b\* from -150 to 150. Patch 1 has to look like paper: L\* of 80 or more, and chroma of 20 or less.
- The readings may come through a pipe. If the profile's name leads to anything but an ordinary file, `fit` stops before it reads anything.
- Errors are ΔE 1976. A tinted paper's own tint isn't corrected.
- A patch that prints more than 2 ΔE outside sRGB isn't fitted, but still shows how far the printer reaches. A reading that's far from the fit counts for less in it, and sooner if it's a gray or a skin tone.
- A patch is named if, to print its reading, the correction would send a color more than 15 ΔE from the patch's own. So is a gray or skin patch that reads outside sRGB. The paper is named if it's more than 2.5 ΔE from where the next four grays point, and black if it's more than 4.5.
- The scores refuse a correction if the weighted error doesn't fall by at least 0.01, if it stays above 6, or if the error on grays or on skin rises by more than 0.5. A printer that needs no correction is therefore refused one.
- The columns look mixed up if any of the seven other ways to swap and negate a\* and b\* gives a strictly lower mean ΔE between all 150 readings, relative to the paper, and their patches' own colors. The readings are never repaired.
- Where several reasons to refuse apply, the fit's or the scores' is given first, then the columns', then the paper's, then too many named patches, then neutral grays. `--trust-paper` lifts the paper's alone, at any distance.

### apply: pixels
- A color is out of reach if some channel would need more than 4 levels past no ink or full ink. Each channel is clipped by itself, so a very strong color may print further off than it would with no correction.
- The floor allows no such margin: a gray counts if the correction, before clipping, gives any channel a level below 0. The floor is 0 if no gray does.
- The amount that the lift adds is rounded down. A pixel counts as lifted if that's 1 or more.
- A color profile inside a BMP file is ignored, and copied unchanged.

### apply: the command line
- A bad N for `--darken` or `--shadows-to` stops the run, with both limits in the message. `--darken` is checked before any file is read, and `--shadows-to` after the profile and before the pictures. If either is given twice, only the last counts, even if the first is bad.
- The profile may come through a pipe.
- The `Shadows:` line is printed once the output folders exist, so a run that can't make them doesn't print it.
- A picture's line is printed once both of its files are on the disk. A pipe, a missing file or one that met a failure is dealt with last, so the lines after it wait until then.

### apply: files
- The marked copy is always written, even with nothing marked.
- `apply` does nothing if a picture other than a pipe is inside the output folder, if a result would replace a file that isn't an earlier result, if that folder's `marked` is a link, or if two pictures that exist have the same name, ignoring ASCII case. Otherwise a picture that fails is reported, the rest are corrected, and the exit code is 2.
- A picture that's missing, can't be opened or isn't a usable BMP file fails alone and keeps its earlier results, with or without `--replace`. A pipe can't be looked at first, so without `--replace` its earlier results do stop the run.
- Without `--replace`, a picture fails if a file takes one of its results' names during the run, unless the file holds that very result.
- A link at a result's name is never followed or replaced, and that picture fails. A file at its other result's name counts as it would with no link.
- With `--replace`, a picture that has a read-only result keeps both. A replaced result keeps its permissions, but an unfinished picture may lose its picture to print, and those permissions with it.
- A run waits its turn in the output folder for as long as that takes, and says so after 10 s. It doesn't hold the lock while it waits for a picture to come through a pipe. On a disk that has no locks, every picture fails.
- For a batch of 8 or more pictures, `apply` syncs the whole disk, and so also waits for what other programs have written to it.
- If `apply` is killed, or its output pipe is closed, it may leave hidden drafts in the output folder. Each is removed when that picture is next corrected.
