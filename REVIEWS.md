# Reviews

## 2027-01-07, of dbbf00a
Two bugs, neither of which loses an original. Below, p.json is fitted from examples/readings.csv.

### Bugs
**1. `--replace` can leave a picture to print beside another run's marked copy, which hides its marks.**

Input: in/ holds 400 pictures of 413 × 531, filled with Monk tone 10, (41, 36, 32).

    printfix apply p.json in/*.bmp -o out --replace --shadows-to 96
    printfix apply p.json in/*.bmp -o out --replace

Either start both at once, or let the first finish and stop the second partway with Ctrl-C.

Right answer: each pair of results is from one run. That's (42, 49, 35) to print with a green marked copy, or (26, 30, 17) with no marks. Rule 5 in NOTES.md says that lifted pixels are marked, and README.md said that a result is never left without its marked copy.

What it did: it left the lifted face, (42, 49, 35), beside a marked copy with no green, so the owner's check passes a face that prints lightened. Nothing warned of it.
- Both at once: in 10 tries of 10, with 2 to 65 such pictures, and both runs exited with 0. Some pairs were mixed the other way round.
- Ctrl-C: in 8 of the 15 runs that were stopped, with 1 to 57 such pictures. Running it again to the end mends them.

**2. (Minor) `fit` hangs if the profile is a pipe.**

Input: `printfix fit examples/readings.csv /dev/stdout | cat`. It's the same when piped into `printfix apply /dev/stdin …`, or with a named pipe.

Right answer: write the profile, or refuse with exit code 2, in under a second. `fit` takes its readings from a pipe, and `apply` its profile.

What it did: it printed nothing, and was still waiting when it was killed after 130 s.

### For the owner to decide
README.md or NOTES.md admits each of these, and the owner has accepted some. Each was tried, and could hurt.
- **Hunter Lab readings are accepted,** with scores of 1.1 to 1.9 on the three simulated printers. Skin then prints as much as 22 to 24 ΔE off, against 4 to 8 with no correction. The only sign is that a few strong colors are named.
- **`--replace` destroys an original** that was put where a result used to be, and exits with 0.
- **A slip in a strong color hides marks.** On the simulated paper with gains (-0.3, 0.7, -0.3), patch 84's a\* typed as -118 for -11.8 is accepted with no patch named. (0, 255, 153) is then unmarked, though it's 33 ΔE out of reach.
- **A sheet that's partly mixed up can pass.** The example is accepted at 5.73 with a\* and b\* swapped on all 42 skin patches. Ten patches are named, and the color sent for Monk tone 8 moves by 8 ΔE.
- **A slip of 3 ΔE in the paper's reading can pass** (8 of 78 did). Pale skin then printed up to 2.6 ΔE off, against 1.7 with no correction.
- **`--darken` can blotch an uneven background.** At 10, (255, 255, 254) is sent as (245, 245, 244), and the pure white beside it takes no ink. This is the open question in NOTES.md. `--darken 2` also takes Monk tone 10 out of reach on two of the three printers.
- **A picture's own color profile is ignored without a warning,** so one in Adobe RGB would be corrected as sRGB.

One that neither file mentions: a result that's given to `apply` again is corrected twice, without a warning. (124, 90, 70) becomes (126, 99, 62), and then (127, 113, 43).

### What was tried, and found right
- 450 pictures against a separate model of the fixed-point arithmetic, for every byte and line: three profiles, each darkening, several knees, widths from 1 to 43,691, longer headers, trailers, top-down rows and pipes.
- A picture of 4.4 GB (12 s), one of 432 MB through a pipe, 20,000 pictures in one run (3 s), and a limit of 16 open files.
- Odd names and values of N, hard and soft links, an output folder that leads back to the originals, and damaged profiles. Pictures that were cut short, or rewritten or replaced during the run. A kill and a rerun, and two runs at once without `--replace`.
- CSV files with a byte-order mark, CRLF, quotes, extra columns, any order, repeats, NaN and missing rows.
- `fit` on 36 simulated printers, 32 of them from other formulas than the tests use, with other gammas, weak blacks, crushed shadows and wrong saturation. No accepted correction left a gray more than 1.7 ΔE further off than with none, or a skin tone more than 0.7. That can't be seen, but rule 4 doesn't allow for it.
- On the tests' three printers, 300 good sheets were all accepted. A misplaced point in a gray or skin reading, or one row of patches out of order, was refused or did no visible harm to grays or skin.
