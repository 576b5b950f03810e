# printfix

Learns a small photo printer's color errors from a test sheet, and corrects portraits so that skin and white backgrounds print faithfully. Run it again for each new batch of paper.

## Build
    stet build -o tmp/printfix

## Use
**1. Print the chart** on 4 × 6 inch paper, with the printer settings that you use for portraits.

    tmp/printfix chart tmp/sheet.bmp tmp/readings.csv

**2. Measure** its 150 patches with a colorimeter, and enter their L\*, a\* and b\* (D50) in the CSV file. Each patch's number is below it.

**3. Fit a correction.** To try this without a printer, use the simulated readings in examples/:

    $ tmp/printfix fit examples/readings.csv tmp/batch.json
    Mean error (ΔE) on the left-out patches
                   before   after
    grays            5.00    1.35
    skin             4.98    0.72
    other colors    15.52    2.74
    weighted         6.65    1.24
    Accepted, and saved as tmp/batch.json.

A ΔE of about 2 can just be seen. If a reading looks mistyped, `fit` names its patch.

**4. Correct pictures,** which have to be 24-bit BMP files in sRGB. Name as many as you like. Here the chart stands in for a portrait:

    $ tmp/printfix apply tmp/batch.json tmp/sheet.bmp --out tmp/print
    sheet.bmp: corrected, with 698,131 of 2,160,000 pixels out of reach

Print tmp/print/sheet.bmp. It will look off on a screen, since it leans against the printer's errors. tmp/print/marked/sheet.bmp is only to look at: it's the original, with the colors that the printer can't reach painted magenta.

The exit code is 0 for success, 1 if a correction is refused, and 2 for a bad file or command line.

## How it works
Each of red, green and blue gets a cubic polynomial in all three, which passes through white. They're fitted by least squares to 110 patches, with grays and skin tones counting eight times as much as the rest. The other 40 patches are only used to score the result. Each shows what has to be sent to get the color that it printed as, and its error is how far from that the color sent would be, without the correction and with it.

Pixels are corrected 32 at a time in 16-bit fixed point, at about 0.5 ns each on one core with AVX-512, and 1 ns with AVX2. Each core streams one picture after another into hidden drafts, 128 KB at a time. Meanwhile the main thread syncs the drafts in batches and gives them their names. A picture that comes through a pipe, or that meets any failure there, is read whole and saved by itself once the rest are done.

So `apply` runs at about the speed of the disk. These times are on four cores, for a busy day of 2,000 passport crops and 20 camera pictures (5.9 GB in, and twice that out):

| | Time | Memory |
|-|-|-|
| The day, saved to a RAM disk | 0.9 to 1.4 s | 8 MB |
| The day, on a shared disk that often slows to 250 MB/s | 13 to 35 s | 9 MB |
| One 24-megapixel picture | 0.08 s | 3 MB |
| One passport photo | 10 ms | 3 MB |

A picture that's read whole takes twice its size in memory.

## What's proved, and what's tested
Proved, for every input:
- Under any correction, a pure white pixel stays pure white and isn't marked.
- In a row of any width, the SIMD code gives each pixel exactly the color and the mark that the plain fixed-point version gives it.
- `fit` saves nothing unless it has accepted a correction, and it only accepts one whose weighted score is lower than the score with no correction. The correction is fitted without the left-out patches, and scored on them alone. That the score measures the error rightly is only tested.
- Reading a BMP header never crashes, and an accepted header's rows all lie inside the file.

Checked whenever a profile is read: its coefficients are small enough for 16-bit arithmetic, and its recorded score is an improvement.

Only tested:
- On three simulated printers with noisy readings, grays and all ten Monk skin tones print within about 2 ΔE, and colors well out of reach are marked. No real printer has been tried.
- Good readings are accepted, readings in the wrong order are refused, and a slip in one reading doesn't spoil the fit.
- The built program's real vector instructions match the plain version on all 16,777,216 colors, for the example's correction.
- Cutting a picture into pieces and rows, keeping its header, counting its marked pixels, and never writing over an original.
- A picture that `apply` calls corrected survives a power cut, a result is never left half written under its name, and the lines come in the order that the pictures were named.
