# printfix

printfix corrects portraits for a small photo printer, so that skin and white backgrounds print faithfully. You print a chart of known colors and measure how they came out. From those readings it learns the printer's color errors, and changes each picture to cancel them. Do this again for each new batch of paper.

## From chart to print
The job has four steps.

1. Run `chart`, and print its sheet on 4 × 6 inch paper, with the printer settings that you use for portraits.
2. Measure the sheet's 150 patches with a colorimeter, and enter their L\*, a\* and b\* (D50) in the CSV file. Each patch's number is below it.
3. Run `fit`, which learns a correction from the readings and saves it in a file called a *profile*.
4. Run `apply` with that profile on as many pictures as you like, and print the results. The pictures have to be 24-bit BMP files in sRGB.

You can run this example from the project's folder without a printer. Simulated readings stand in for step 2, and the sheet stands in for a portrait. Build the program first, with `stet build -o tmp/printfix`.

    $ tmp/printfix chart tmp/sheet.bmp tmp/readings.csv
    Print tmp/sheet.bmp, and enter each patch's L*a*b* in tmp/readings.csv.
    $ cp examples/readings.csv tmp/readings.csv
    $ tmp/printfix fit tmp/readings.csv tmp/batch.json
    Mean error (ΔE) on the left-out patches
                   before   after
    grays            5.00    1.72
    skin             4.98    1.02
    other colors    15.52    3.17
    weighted         6.65    1.58
    Accepted, and saved as tmp/batch.json.
    $ tmp/printfix apply tmp/batch.json tmp/sheet.bmp --out tmp/print
    sheet.bmp: corrected, with 706,731 of 2,160,000 pixels out of reach

Now print tmp/print/sheet.bmp, which is the *picture to print*. It will look off on a screen, since it leans against the printer's errors. Its *marked copy*, tmp/print/marked/sheet.bmp, is only to look at. That is the original, with the colors that the printer can't reach painted magenta.

## Fitting a correction
`fit` leaves 40 patches out of the fitting, and scores the correction on those. Its table gives their errors in ΔE, a measure of how different two colors look. A ΔE of about 2 can just be seen.

If a reading looks mistyped, `fit` *names* its patch, so measure that one again. Take most care over patch 1, the bare paper, since every other reading is taken relative to it.

### When `fit` refuses
A refusal saves nothing, so an earlier profile stays as it was.

| Why it refuses | What to do |
|-|-|
| No correction fits, or the scores aren't good enough. | Check that the readings are in the right order. If the errors were already small, the printer may need no correction. |
| The a\* and b\* columns look swapped or negated. | Check those two columns. |
| It names patch 1. | Measure the paper again. If it reads the same, as it may on a printer that lays no ink for the lightest gray, add `--trust-paper`. |
| It names more than 20 patches. | Check the readings, and turn off the driver's color management, which may be clipping strong colors. No option lifts this refusal. |
| Each of the grays, patches 1 to 24, has a chroma of 1.5 or less, relative to the paper. | The driver may be printing them with black ink alone, and a correction would then tint them. Turn off black-only grays and print the chart again. If that's already off, add `--trust-grays`, which lifts this refusal alone. |

### Mistakes that can still pass
- **Readings on another scale, such as Hunter Lab, can pass,** so check that the colorimeter is set to CIELAB.
- Milder clipping can pass, and leave some skin further off than with no correction.
- Black-only grays can pass if they don't read neutral.
- A few readings that are out of order can pass.
- A slip of less than 5 ΔE in the paper's reading can pass. It then tints light colors by about as much, which can leave some further off than with no correction.
- **A slip in a strong color can hide marks.** If the mistyped reading lies outside sRGB, or near the fit, it isn't named, and the printer seems to reach further than it does.

## Correcting pictures
Give `apply` only originals. **A result that's given to it is corrected again, with no warning.**

**Results don't take a private original's permissions.** Other users may be able to read them, even if only you can read the original.

### Redoing pictures
`apply` replaces nothing by default. If a file already has a result's name, it names that file and stops before it writes anything.

To redo pictures, or to finish a run that was cut short, add `--replace`. That goes by names alone: it takes any file in marked for an earlier result, and so too the file of the same name in the output folder, **even if it's an original that you put there**. It still stops if any other file is in the way.

A picture to print always has its own marked copy. A run that's cut short may leave a picture with a marked copy alone, and `--replace` finishes it. Runs that save in the same folder take turns. **On a network disk, that may only hold for runs on one computer.**

### Keeping the detail in black hair
By default, `apply` clips whatever is darker than the printer's black. `--keep-shadows` lifts dark pixels into the printer's range before they're corrected. So does `--shadows-to N`, which also sets the knee:

    $ tmp/printfix apply tmp/batch.json tmp/sheet.bmp --out tmp/hair --keep-shadows
    Shadows: floor 23, knee 46
    sheet.bmp: corrected, with 602,000 of 2,160,000 pixels out of reach, and 121,931 lifted
    $ tmp/printfix apply tmp/batch.json tmp/sheet.bmp --out tmp/hair --shadows-to 96 --replace
    Shadows: floor 23, knee 96
    sheet.bmp: corrected, with 602,000 of 2,160,000 pixels out of reach, and 293,931 lifted

Black is lifted to the *floor*, which is one more than the lightest gray from 0 to 47 that would need more than full ink. Any saved profile has one. Lighter pixels are lifted less and less, and one with any channel at the *knee* or above is left alone. The knee is twice the floor, or N, which can be from there to 96. **Where the floor stops at 48, some shadows may still be clipped.** So may a tinted shadow, at any floor.

In the marked copy, a lifted pixel is green, or magenta if it's still out of reach. Both count as lifted. Look for green on the face, since **a higher knee gives hair more contrast, but lightens the darkest skin.** These are the errors (ΔE) of the two darkest Monk tones, from one sheet on each of the simulated printers, whose floors are all 31:

| Tone | Printer | Uncorrected | No lift | Usual knee (62) | Knee 96 |
|-|-|-|-|-|-|
| 9 | glossy | 12.6 | 0.6 | 1.1 | 5.5 |
| 9 | absorbent | 6.7 | 0.6 | 1.1 | 5.4 |
| 9 | greenish | 10.7 | 0.2 | 1.0 | 5.5 |
| 10 | glossy | 13.1 | 0.7 | 4.8 | 8.2 |
| 10 | absorbent | 7.6 | 0.7 | 4.8 | 7.9 |
| 10 | greenish | 11.5 | 0.4 | 4.8 | 8.0 |

So even the usual knee visibly lightens tone 10, and at 96 it can print further off than with no correction.

### Printing a touch darker
If the flash has washed a face out, `--darken N` takes N levels from each of a pixel's three channels, stopping at 0. N is a whole number from 0 to 10:

    $ tmp/printfix apply tmp/batch.json tmp/sheet.bmp --out tmp/darker --darken 8
    sheet.bmp: corrected, with 680,931 of 2,160,000 pixels out of reach

**Pure white isn't darkened,** so the background still takes no ink. Every other color is, even (255, 255, 254). So a background that's only nearly white prints grayer, and an edge may show where it meets pure white.

The darkened color is then lifted, if shadows are kept, corrected and judged for reach. The floor and the knee don't change. Darkening has no mark or count of its own, so the marked copy has the original's color wherever it isn't magenta or green.

Darkening can take the darkest skin past the printer's black. On one sheet from each of the simulated printers, Monk tone 10 is marked as out of reach by `--darken 3`, and at 10 it prints 4 to 5.5 ΔE from the darkened color.

## Exit codes
The exit code is 0 for success, 1 if a correction is refused, and 2 for a bad file or command line. If standard output is full, `fit` and `apply` say so and exit with 101, though they may have saved their files by then.

## What's proved
The compiler proves these rules for every input.

### Pixels
- The SIMD code gives exactly the colors, the marks and the counts of the plain fixed-point version. That holds in a row of any width, with any darkening and lift, or none.
- A pure white pixel stays pure white and isn't marked, under any correction, darkening and lift.

### Darkening
- Darkening takes exactly N from each channel of every color but pure white, stopping at 0. So it never raises a channel, or lowers one by more than N.
- With an N of 0, as without the option, a pixel is just lifted and corrected.
- N is accepted exactly when it's a whole number from 0 to 10.

It's only tested that the last N counts if two are given.

### The lift
These rules go by the color after any darkening, and before it's corrected.

- The lift never darkens a channel, never takes one past the knee, and never puts two grays in the opposite order.
- A pixel that has any channel at the knee or above isn't lifted. One that isn't lifted comes out in both results as it does with no lift.
- If the lift changes a pixel to print, that pixel is marked.
- The floor is the one described above, and a knee is accepted exactly when it's from twice the floor to 96.

It's only tested that the amount added to each channel is floor × (knee − brightest channel) ÷ knee.

### Pictures
- Reading a BMP header never crashes. It's accepted exactly when it's a Windows header (not the short OS/2 kind) for an uncompressed 24-bit picture whose rows all lie inside the file.
- Each pixel is corrected exactly once, and the counts of unreachable and lifted pixels are right.
- The header, the padding and anything after the rows are copied unchanged.
- The picture to print holds only corrected colors, and the marked copy only the original's colors and marks.

These hold whether a picture is read whole or in pieces. For pieces, they suppose that the file doesn't change while it's read, and it's only tested that the saved files are as long as the original.

### What `fit` saves
- The correction is fitted without the left-out patches, and scored on them alone. Every one of them counts, named or not, in the weighted score and in its own kind's.
- It's saved only if the weighted "after" score is lower than the "before".
- Nothing is saved if `fit` finds the columns mixed up, or names more than 20 patches.
- Nothing is saved if it names the paper, without `--trust-paper`, or finds every gray neutral, without `--trust-grays`.

Finding those faults is only tested. So is reading the CSV, and so is whether the scores really are the errors with and without the correction.

Two things are also checked whenever a profile is read: its coefficients are small enough for 16-bit arithmetic, and its recorded score is an improvement.

### What `chart` and `apply` write
- `chart` only makes new files. It only removes one whose name was free, that it tried to save, and that holds just those bytes.
- `apply` only makes the output folders, locks `marked`, and saves each picture's two results or their drafts. With `--replace`, it also removes the earlier picture to print of a picture that it's saving.
- Each result's bytes go only to that result's name.
- `apply` writes nothing if two of the pictures to correct have the same name, or if `marked` is a link.
- It saves nothing for a picture that's inside the output folder, unless it's a pipe. Nor does it if the result would replace a file that has no marked copy.
- Without `--replace`, it only corrects a usable picture if no file has either result's name. It then asks for a save that replaces no file, except one with the very same bytes.

The proofs about files say that the checks are made and obeyed, and take the file library on trust. It's only tested that the checks give the right answers: whether a name is taken, two names are the same, a path is a link or a pipe, or a picture is usable. So is how the results' paths are spelled, and where they lead on a disk.

## What's only tested
**No real printer has been tried.** The tests use three simulated printers with noisy readings, and generated papers on which the inks spread by other amounts.

### How colors print
- On the three printers, grays and all ten Monk skin tones print within 2 ΔE and aren't marked, unless they're darkened or lifted.
- Darkened by any N, and not lifted, they print closer to the darkened color than it would with no correction.
- On generated papers, each of 5,832 colors across sRGB is marked if it's 10 ΔE out of reach. Nearer the edge, the marks can err either way. The proofs only say that they follow the correction.
- On 420 simulated printers that clip strong colors, no accepted correction leaves a gray or a skin tone more than 3.5 ΔE further off than with none.
- On generated papers whose exact grays print neutral, that limit is 2 ΔE, without `--trust-grays`.
- The built program's real vector instructions match the plain version on all 16,777,216 colors. That's tried for the example's correction, with no lift and at three knees, and darkened both with and without a lift.

### Good and bad readings
- A gray or a skin tone counts exactly as much as eight other patches, in the fit and in the score.
- Good readings are accepted, though all-neutral grays need `--trust-grays`.
- A whole sheet that's shuffled, read by columns or one patch late is refused. So is one whose a\* and b\* are swapped or negated in any way.
- A slip of 5 ΔE in the paper's reading is named and refused.
- After one of six common slips in any other reading, grays and skin still print closer than with no correction, and within 2.5 ΔE.
- Of those 2,682 sheets, all are accepted but one, where a slip in a left-out patch takes the score just past its limit.

After one of those slips in a strong color, the marks' limit of 10 ΔE becomes 11 on the three printers, and 32 on the worst generated paper that was found. Fewer than 1 in 100 of those slips took it past 10. Other slips have no tested limit: in a search, a misplaced point in a\* left a color unmarked at 48 ΔE, and a random reading at 55.

### Your other files
- Without `--replace`, a taken name stops the whole run, and a file that takes a result's name during the run is kept.
- Saving a picture changes its two results and no other file. No link leads a result onto an original or onto the picture to print.
- `fit` only replaces a valid profile, and stops if its name leads to a pipe or anything else but an ordinary file.
- A failed `chart` leaves neither of its files, unless the disk refuses the removal, and keeps any file that someone else saves meanwhile.

The checks are made before the writing, so they don't hold against a program that moves folders or links meanwhile. After a disk error, `chart` knows its file only by the bytes, so it could mistake another run's identical blank one for it.

### Crashes and disk errors
- A picture that `apply` calls corrected survives a power cut, and a result is never left half written under its name.
- A picture to print has its own marked copy after a kill, a power cut or a disk error, and however two runs overlap, whether it's read whole or in pieces. A rerun with `--replace` then finishes the picture.
- Each line has its own picture's count, and comes in the order that the pictures were named.
- A picture that changes while it's read is done again.
- A draft starts as zeros, so pages of zeros needn't be written.

## How it works
Each of red, green and blue gets a cubic polynomial in all three, which passes through white. They're fitted by least squares to 110 patches, with grays and skin tones counting eight times as much as the rest. Where a cubic would take a color for printable that lies well outside all of those readings, it's bent until it doesn't. The other 40 patches are only used to score the result. Each shows what has to be sent to get the color that it printed as, and its error is how far from that the color sent would be, without the correction and with it.

Pixels are corrected 32 at a time in 16-bit fixed point, at about 0.5 ns each on one core with AVX-512, and 1 ns with AVX2. Each core streams one picture after another into hidden drafts, 128 KB at a time. Meanwhile the main thread syncs the drafts in batches and gives them their names. A picture that comes through a pipe, or that meets any failure there, is read whole and saved by itself once the rest are done. Either way, an earlier picture to print is removed first, then the marked copy is named, and then the new picture to print, with a sync after each step.

### Speed
`apply` runs at about the speed of the disk. These times are on four cores, for a busy day of 2,000 passport crops and 20 camera pictures (5.9 GB in, and twice that out):

| | Time | Memory |
|-|-|-|
| The day, saved to a RAM disk | 0.9 to 1.4 s | 8 MB |
| The day, on a shared disk that often slows to 250 MB/s | 13 to 35 s | 9 MB |
| One 24-megapixel picture | 0.08 s | 3 MB |
| One passport photo | 10 ms | 3 MB |

A picture that's read whole takes twice its size in memory. Lifting shadows adds about 0.4 ns to a dark pixel, about 5% to the day on a RAM disk, and no memory. Darkening adds about 0.5 ns to a pixel, 15 to 25% to one large picture on a RAM disk, and no memory.

### Finding your way in the code
| For | Look in src/ at |
|-|-|
| The command line and what it prints | main.stet |
| The chart and its two files | chart.stet, sheet.stet and chart_files.stet |
| Fitting, scoring and refusing | fit.stet and calibration.stet |
| What happens to one pixel | recipe.stet |
| The SIMD code, and its plain version | kernel.stet and kernel/plain.stet |
| Correcting a picture, and what each byte has to be | picture.stet and results.stet |
| Where results go, and whether it's safe to write them | output_folder.stet and safety.stet |
| The cores, and the two ways of saving | batch.stet, drafts.stet and whole.stet |
| Tests of whole commands, on a simulated machine | scenes/ |
| Helpers that several modules' tests share | samples.tests and printers.tests |

The scripts in test/ run the built program, and NOTES.md has the rules that a change has to keep. To check a change, run `stet prove --thorough` and then `stet test --thorough --scripts`.
