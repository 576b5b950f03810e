# printfix

Learns a small photo printer's color errors from a test sheet, and corrects portraits so that skin and white backgrounds print faithfully. Run it again for each new batch of paper.

## Build
    stet build -o tmp/printfix

## Use
**1. Print the chart** on 4 × 6 inch paper, with the printer settings that you use for portraits.

    tmp/printfix chart tmp/sheet.bmp tmp/readings.csv

**2. Measure** its 150 patches with a colorimeter, and enter their L\*, a\* and b\* (D50) in the CSV file. Each patch's number is below it.

**3. Fit a correction.** To try this without a printer, use the simulated readings in examples/:

    $ tmp/printfix fit examples/readings.csv tmp/batch.json
    Mean error (ΔE) on the left-out patches
                   before   after
    grays            5.00    1.72
    skin             4.98    1.02
    other colors    15.52    3.17
    weighted         6.65    1.58
    Accepted, and saved as tmp/batch.json.

A ΔE of about 2 can just be seen. If a reading looks mistyped, `fit` names its patch, so measure that one again. Take most care over patch 1, the bare paper, since every other reading is taken relative to it. If `fit` names patch 1, it refuses the correction. Measure it again, and if it reads the same, as it may on a printer that lays no ink for the lightest gray, add `--trust-paper`.

`fit` refuses readings whose a\* and b\* columns look swapped or negated. **Readings on another scale, such as Hunter Lab, can still pass,** so check that the colorimeter is set to CIELAB.

`fit` also refuses if it names more than 20 patches, and no option lifts that. Check the readings, and turn off the driver's color management, which may be clipping strong colors. **Milder clipping can still pass,** and leave some skin further off than with no correction.

It refuses, too, if each of the grays, patches 1 to 24, has a chroma of 1.5 or less, relative to the paper. The driver may be printing them with black ink alone, and a correction would then tint them. Turn off black-only grays and print the chart again. If that's already off, add `--trust-grays`, which lifts this refusal alone. **Black-only grays that don't read neutral can still pass.**

**4. Correct pictures,** which have to be 24-bit BMP files in sRGB. Name as many as you like. Here the chart stands in for a portrait:

    $ tmp/printfix apply tmp/batch.json tmp/sheet.bmp --out tmp/print
    sheet.bmp: corrected, with 706,731 of 2,160,000 pixels out of reach

Print tmp/print/sheet.bmp. It will look off on a screen, since it leans against the printer's errors. tmp/print/marked/sheet.bmp is only to look at: it's the original, with the colors that the printer can't reach painted magenta.

`apply` replaces nothing by default. If a file already has a result's name, it names that file and stops before it writes anything. To redo pictures, or to finish a run that was cut short, add `--replace`. That goes by names alone: it takes any file in marked for an earlier result, and so too the file of the same name in the output folder, **even if it's an original that you put there**. It still stops if any other file is in the way.

A picture to print always has its own marked copy. A run that's cut short may leave a picture with a marked copy alone, and `--replace` finishes it. Runs that save in the same folder take turns. **On a network disk, that may only hold for runs on one computer.**

The exit code is 0 for success, 1 if a correction is refused, and 2 for a bad file or command line.

## Keeping the detail in black hair
By default, `apply` clips whatever is darker than the printer's black. `--keep-shadows` lifts dark pixels into the printer's range before they're corrected. So does `--shadows-to N`, which also sets the knee:

    $ tmp/printfix apply tmp/batch.json tmp/sheet.bmp --out tmp/hair --keep-shadows
    Shadows: floor 23, knee 46
    sheet.bmp: corrected, with 602,000 of 2,160,000 pixels out of reach, and 121,931 lifted
    $ tmp/printfix apply tmp/batch.json tmp/sheet.bmp --out tmp/hair --shadows-to 96 --replace
    Shadows: floor 23, knee 96
    sheet.bmp: corrected, with 602,000 of 2,160,000 pixels out of reach, and 293,931 lifted

Black is raised to the *floor*, which is one more than the lightest gray from 0 to 47 that would need more than full ink. Any saved profile has one. Lighter pixels are raised less and less, and one with any channel at the *knee* or above is left alone. The knee is twice the floor, or N, which can be from there to 96. **Where the floor stops at 48, some shadows may still be clipped.** So may a tinted shadow, at any floor.

In the marked copy, a lifted pixel is green, or magenta if it's still out of reach. Both count as lifted. Look for green on the face, since **a higher knee gives hair more contrast, but lightens the darkest skin.** These are the errors (ΔE) of the two darkest Monk tones, from one sheet on each of the simulated printers, whose floors are all 31:

| Tone | Printer | Uncorrected | No lift | Usual knee (62) | Knee 96 |
|-|-|-|-|-|-|
| 9 | glossy | 12.6 | 0.6 | 1.1 | 5.5 |
| 9 | absorbent | 6.7 | 0.6 | 1.1 | 5.4 |
| 9 | greenish | 10.7 | 0.2 | 1.0 | 5.5 |
| 10 | glossy | 13.1 | 0.7 | 4.8 | 8.2 |
| 10 | absorbent | 7.6 | 0.7 | 4.8 | 7.9 |
| 10 | greenish | 11.5 | 0.4 | 4.8 | 8.0 |

So even the usual knee visibly lightens tone 10, and at 96 it can print further off than with no correction.

## Printing a touch darker
If the flash has washed a face out, `--darken N` takes N levels from each of a pixel's three channels, stopping at 0. N is a whole number from 0 to 10:

    $ tmp/printfix apply tmp/batch.json tmp/sheet.bmp --out tmp/darker --darken 8
    sheet.bmp: corrected, with 680,931 of 2,160,000 pixels out of reach

**Pure white isn't darkened,** so the background still takes no ink. Every other color is, even (255, 255, 254). So a background that's only nearly white prints grayer, and an edge may show where it meets pure white.

The darkened color is then lifted, if shadows are kept, corrected and judged for reach. The floor and the knee don't change. Darkening has no mark or count of its own, so the marked copy has the original's color wherever it isn't magenta or green.

Darkening can take the darkest skin past the printer's black. On one sheet from each of the simulated printers, Monk tone 10 is marked as out of reach by `--darken 3`, and at 10 it prints 4 to 5.5 ΔE from the darkened color.

## How it works
Each of red, green and blue gets a cubic polynomial in all three, which passes through white. They're fitted by least squares to 110 patches, with grays and skin tones counting eight times as much as the rest. Where a cubic would take a color for printable that lies well outside all of those readings, it's bent until it doesn't. The other 40 patches are only used to score the result. Each shows what has to be sent to get the color that it printed as, and its error is how far from that the color sent would be, without the correction and with it.

Pixels are corrected 32 at a time in 16-bit fixed point, at about 0.5 ns each on one core with AVX-512, and 1 ns with AVX2. Each core streams one picture after another into hidden drafts, 128 KB at a time. Meanwhile the main thread syncs the drafts in batches and gives them their names. A picture that comes through a pipe, or that meets any failure there, is read whole and saved by itself once the rest are done. Either way, an earlier picture to print is removed first, then the marked copy is named, and then the new picture to print, with a sync after each step.

So `apply` runs at about the speed of the disk. These times are on four cores, for a busy day of 2,000 passport crops and 20 camera pictures (5.9 GB in, and twice that out):

| | Time | Memory |
|-|-|-|
| The day, saved to a RAM disk | 0.9 to 1.4 s | 8 MB |
| The day, on a shared disk that often slows to 250 MB/s | 13 to 35 s | 9 MB |
| One 24-megapixel picture | 0.08 s | 3 MB |
| One passport photo | 10 ms | 3 MB |

A picture that's read whole takes twice its size in memory. Lifting shadows adds about 0.4 ns to a dark pixel, about 5% to the day on a RAM disk, and no memory. Darkening adds about 0.5 ns to a pixel, 15 to 25% to one large picture on a RAM disk, and no memory.

## What's proved, and what's tested
Proved, for every input:
- **Pixels.** In a row of any width, the SIMD code gives exactly the colors, the marks and the counts of the plain fixed-point version, with any darkening and lift, or none. Under any correction, darkening and lift, a pure white pixel stays pure white and isn't marked.
- **Darkening.** It takes exactly N from each channel of every color but pure white, stopping at 0. So it never raises a channel, or lowers one by more than N. With an N of 0, as without the option, a pixel is just lifted and corrected. N is accepted exactly when it's a whole number from 0 to 10. That the last of two counts is only tested.
- **The lift.** It never darkens a channel, never takes one past the knee, and never puts two grays in the opposite order. A pixel that has any channel at the knee or above isn't lifted, and one that isn't lifted comes out in both results as it does with no lift. These rules go by the color after any darkening, and before it's corrected. If the lift changes a pixel to print, that pixel is marked. The floor is the one described above, and a knee is accepted exactly when it's from twice the floor to 96. That the amount added is floor × (knee − brightest channel) ÷ knee is only tested.
- **Pictures.** Whether a picture is read whole or in pieces, each pixel is corrected exactly once, and the counts of unreachable and lifted pixels are right. The header, the padding and anything after the rows are copied unchanged. The picture to print holds only corrected colors, and the marked copy only the original's colors and marks. For pieces, this supposes that the file doesn't change while it's read, and it's only tested that the saved files are as long as the original. src/results.stet says what each byte has to be.
- **BMP files.** Reading a header never crashes. It's accepted exactly when it's a Windows header (not the short OS/2 kind) for an uncompressed 24-bit picture whose rows all lie inside the file.
- **What `apply` writes.** It only makes the output folders, locks `marked`, and saves each picture's two results or their drafts, and each result's bytes go only to that result's name. With `--replace`, it also removes the earlier picture to print of a picture that it's saving. It writes nothing if two of the pictures to correct have the same name, or if `marked` is a link. It saves nothing for a picture that's inside the output folder, unless it's a pipe, or whose result would replace a file that has no marked copy.
- **Without `--replace`,** `apply` only corrects a usable picture if no file has either result's name. It then asks for a save that replaces no file, except one with the very same bytes.
- **What `fit` saves.** The correction is fitted without the left-out patches, and scored on them alone. Every one of them counts, named or not, in the weighted score and in its own kind's. It's saved only if the weighted "after" score is lower than the "before". That those really are the errors with and without the correction is only tested, and so is reading the CSV. Nothing is saved if `fit` finds the columns mixed up or names more than 20 patches. Nor is it if `fit` names the paper, without `--trust-paper`, or finds every gray neutral, without `--trust-grays`. Finding those is only tested.
- **What `chart` writes.** It only makes new files. It only removes one whose name was free, that it tried to save, and that holds just those bytes.

The proofs about files say that the checks are made and obeyed, and take the file library on trust. It's only tested that the checks give the right answers: whether a name is taken, two names are the same, a path is a link or a pipe, or a picture is usable. So is how the results' paths are spelled, and where they lead on a disk.

Checked whenever a profile is read: its coefficients are small enough for 16-bit arithmetic, and its recorded score is an improvement.

Only tested:
- On three simulated printers with noisy readings, grays and all ten Monk skin tones print within 2 ΔE and aren't marked, unless they're darkened or lifted. Darkened by any N, and not lifted, they print closer to the darkened color than it would with no correction. No real printer has been tried.
- On generated papers, each of 5,832 colors across sRGB is marked if it's 10 ΔE out of reach. Nearer the edge, the marks can err either way. The proofs only say that they follow the correction.
- **A slip in a strong color can hide marks.** If the mistyped reading lies outside sRGB, or near the fit, it isn't named, and the printer seems to reach further than it does. After one of six common slips, that limit of 10 ΔE becomes 11 on the three printers, and 32 on the worst generated paper that was found. Fewer than 1 in 100 of those slips took it past 10. Other slips have no tested limit: in a search, a misplaced point in a\* left a color unmarked at 48 ΔE, and a random reading at 55.
- On 420 simulated printers that clip strong colors, no accepted correction leaves a gray or a skin tone more than 3.5 ΔE further off than with none. On generated papers whose exact grays print neutral, that limit is 2 ΔE, without `--trust-grays`.
- A gray or a skin tone counts exactly as much as eight other patches, in the fit and in the score.
- Good readings are accepted, though all-neutral grays need `--trust-grays`. A whole sheet that's shuffled, read by columns or one patch late is refused, and so is one whose a\* and b\* are swapped or negated in any way. A few readings out of order may be accepted.
- After one of six common slips in any reading but the paper's, grays and skin still print closer than with no correction, and within 2.5 ΔE. Of those 2,682 sheets, all are accepted but one, where a slip in a left-out patch takes the score just past its limit.
- A slip of 5 ΔE in the paper's reading is named and refused. A smaller one may pass, and then tints light colors by about as much, which can leave some further off than with no correction.
- The built program's real vector instructions match the plain version on all 16,777,216 colors, for the example's correction, with no lift and at three knees, and darkened both with and without a lift.
- Without `--replace`, a taken name stops the whole run, and a file that takes a result's name during the run is kept.
- Either way of saving changes a picture's two results and no other file, and no link leads a result onto an original or onto the picture to print. `fit` only replaces a profile, and stops if its name leads to a pipe or anything else but an ordinary file. The checks are made before the writing, so they don't hold against a program that moves folders or links meanwhile.
- A failed `chart` leaves neither of its files, unless the disk refuses the removal, and keeps any file that someone else saves meanwhile. After a disk error it knows its file only by the bytes, so it could mistake another run's identical blank one for it.
- A draft starts as zeros, so pages of zeros needn't be written, and a picture that changes while it's read is done again.
- A picture that `apply` calls corrected survives a power cut, a result is never left half written under its name, and each line has its own picture's count and comes in the order that the pictures were named.
- A picture to print has its own marked copy after a kill, a power cut or a disk error, and however two runs overlap, in either way of saving. A rerun with `--replace` then finishes the picture.
