# Reviews

The four bugs in these two reviews have since been dealt with, and the question about `--darken` is settled. README.md gives the limits that remain.

## 2027-01-07, of dbbf00a
Two bugs, neither of which loses an original. Below, p.json is fitted from examples/readings.csv.

### Bugs
**1. `--replace` can leave a picture to print beside another run's marked copy, which hides its marks.**

Input: in/ holds 400 pictures of 413 × 531, filled with Monk tone 10, (41, 36, 32).

    printfix apply p.json in/*.bmp -o out --replace --shadows-to 96
    printfix apply p.json in/*.bmp -o out --replace

Either start both at once, or let the first finish and stop the second partway with Ctrl-C.

Right answer: each pair of results is from one run. That's (42, 49, 35) to print with a green marked copy, or (26, 30, 17) with no marks. Rule 5 in NOTES.md says that lifted pixels are marked, and README.md said that a result is never left without its marked copy.

What it did: it left the lifted face, (42, 49, 35), beside a marked copy with no green, so the owner's check passes a face that prints lightened. Nothing warned of it.
- Both at once: in 10 tries of 10, with 2 to 65 such pictures, and both runs exited with 0. Some pairs were mixed the other way round.
- Ctrl-C: in 8 of the 15 runs that were stopped, with 1 to 57 such pictures. Running it again to the end mends them.

**2. (Minor) `fit` hangs if the profile is a pipe.**

Input: `printfix fit examples/readings.csv /dev/stdout | cat`. It's the same when piped into `printfix apply /dev/stdin …`, or with a named pipe.

Right answer: write the profile, or refuse with exit code 2, in under a second. `fit` takes its readings from a pipe, and `apply` its profile.

What it did: it printed nothing, and was still waiting when it was killed after 130 s.

### For the owner to decide
README.md or NOTES.md admits each of these, and the owner has accepted some. Each was tried, and could hurt.
- **Hunter Lab readings are accepted,** with scores of 1.1 to 1.9 on the three simulated printers. Skin then prints as much as 22 to 24 ΔE off, against 4 to 8 with no correction. The only sign is that a few strong colors are named.
- **`--replace` destroys an original** that was put where a result used to be, and exits with 0.
- **A slip in a strong color hides marks.** On the simulated paper with gains (-0.3, 0.7, -0.3), patch 84's a\* typed as -118 for -11.8 is accepted with no patch named. (0, 255, 153) is then unmarked, though it's 33 ΔE out of reach.
- **A sheet that's partly mixed up can pass.** The example is accepted at 5.73 with a\* and b\* swapped on all 42 skin patches. Ten patches are named, and the color sent for Monk tone 8 moves by 8 ΔE.
- **A slip of 3 ΔE in the paper's reading can pass** (8 of 78 did). Pale skin then printed up to 2.6 ΔE off, against 1.7 with no correction.
- **`--darken` can blotch an uneven background.** At 10, (255, 255, 254) is sent as (245, 245, 244), and the pure white beside it takes no ink. This is the open question in NOTES.md. `--darken 2` also takes Monk tone 10 out of reach on two of the three printers.
- **A picture's own color profile is ignored without a warning,** so one in Adobe RGB would be corrected as sRGB.

One that neither file mentions: a result that's given to `apply` again is corrected twice, without a warning. (124, 90, 70) becomes (126, 99, 62), and then (127, 113, 43).

### What was tried, and found right
- 450 pictures against a separate model of the fixed-point arithmetic, for every byte and line: three profiles, each darkening, several knees, widths from 1 to 43,691, longer headers, trailers, top-down rows and pipes.
- A picture of 4.4 GB (12 s), one of 432 MB through a pipe, 20,000 pictures in one run (3 s), and a limit of 16 open files.
- Odd names and values of N, hard and soft links, an output folder that leads back to the originals, and damaged profiles. Pictures that were cut short, or rewritten or replaced during the run. A kill and a rerun, and two runs at once without `--replace`.
- CSV files with a byte-order mark, CRLF, quotes, extra columns, any order, repeats, NaN and missing rows.
- `fit` on 36 simulated printers, 32 of them from other formulas than the tests use, with other gammas, weak blacks, crushed shadows and wrong saturation. No accepted correction left a gray more than 1.7 ΔE further off than with none, or a skin tone more than 0.7. That can't be seen, but rule 4 doesn't allow for it.
- On the tests' three printers, 300 good sheets were all accepted. A misplaced point in a gray or skin reading, or one row of patches out of order, was refused or did no visible harm to grays or skin.

## 2027-01-07, a second review, of f40881f
Two more bugs. In both, `fit` accepts a correction that makes skin or grays print worse, and its scores say that they got better. Both were seen on simulated printers, with exact readings rounded to 0.1. "On paper" means that `apply`'s result was put through the same printer. The code hasn't changed since the first review, so its two bugs are still open.

### Bugs
**1. On a printer that clips strong colors, an accepted correction turns skin yellow-green.**

Input: the chart's readings from a printer that has a slight magenta cast, and clips what it can't reach, as a color-managed driver may. It changes green to 255 × (G ÷ 255)^1.1, takes that sRGB color to CIELAB (D50), and scales a\* and b\* down to a chroma of 50 if it's more. No skin patch is near that limit. Patch 48 reads (55.3, 11.7, 21.3), and patch 81 (54.3, 37.8, 32.7). Run `fit`, and then `apply` on the colors below.

Right answer: a correction that brings skin closer (rule 4 in NOTES.md), or else a refusal (rule 2). This printer can make each of these colors to within 0.2 ΔE.

What it did: it exited with 0, and scored skin as going from 5.19 to 3.90, and the weighted error from 6.51 to 5.78. On paper, the left-out patches' weighted error rose to 7.25. Of the 42 skin patches, 18 printed further off, and none was marked.

| Color | Sent as | ΔE uncorrected | ΔE corrected |
|-|-|-|-|
| Monk tone 5, (215, 189, 150) | (213, 204, 144) | 3.7 | 9.4 |
| Monk tone 6, (160, 126, 86) | (159, 148, 74) | 5.8 | 14.2 |
| Patch 48, (161, 133, 96) | (158, 156, 85) | 5.8 | 15.2 |

The only signs are a worse score for "other colors", and 47 patches named to measure again. None of those is gray or skin, and all were read rightly.
- With noise of ±0.4, 18 sheets of 20 were accepted, and tone 6 was 12.8 to 14.5 ΔE off.
- Of 90 printers that clip or compress chroma from 30 to 60 up, 62 were accepted. On 35 of those, some skin tone printed more than 2 ΔE further off than with no correction.
- It's milder with the tests' own inks. Let the driver send the nearest match for the glossy paper, and print on the greenish. That's accepted, and the skin tone (103, 71, 63) goes from 8.0 to 10.5 ΔE.

**2. On a printer that keeps exact grays neutral, an accepted correction tints them.**

Input: the readings of the tests' greenish printer, but with a\* and b\* of 0 whenever it's sent R = G = B, as when a driver prints grays with black ink alone. Run `fit`, and then `apply` on the 256 grays.

Right answer: grays that print closer (rule 4), or else the refusal "it makes grays or skin print worse".

What it did: it exited with 0, and scored grays as going from 5.10 to 1.47. It named 19 patches, none of them gray. On paper, the left-out grays' error rose to 5.99, and 138 of the 256 grays printed more than 2 ΔE further off. (167, 167, 167) is sent as (161, 162, 164), and goes from 1.7 to 9.1 ΔE, unmarked. A background of (230, 230, 230) goes from 0.0 to 3.5. All 20 noisy sheets were accepted too. It takes a sharp switch: where the tint came in over 20 levels, no gray got more than 1.4 ΔE worse.

### For the owner to decide
README.md or NOTES.md admits the first three. Each was tried.
- **Yellow clothes can print further off than with no correction.** On the greenish printer, (255, 255, 0) goes from 12.7 to 21.5 ΔE. It's marked.
- **`--keep-shadows` can't save all of the hair on a paper with a weak black.** With black at L\* 29, the 22 darkest grays are still all sent as black, against 59 without it. They're marked.
- **`--trust-paper` lets a wrong reading of the paper through with a good score.** With its b\* off by 8 on the glossy printer, skin scores 0.80, and Monk tone 1 goes from 1.4 to 4.5 ΔE.
- **Results don't keep a private original's permissions.** With a umask of 022, a portrait of mode 600 gives a result that every user can read.
- **If standard output is full or closed, `fit` and `apply` exit with 101,** which README.md doesn't list. They say why, and their files are saved.

### What was tried, and found right
- 224 runs of 12 pictures, of which 198 met a fault injected by strace: a full disk, failed reads, syncs, renames, locks and closes, and no threads. Every picture that was called corrected had both results right, and no result was half written. With `--replace`, a disk error is one more way to get the first review's mixed pair, but that picture is reported as failed.
- All 16,777,216 colors give the same bytes on one core, and under valgrind, which has no AVX-512: plain, darkened, and darkened with a lift.
- On the tests' three printers, 4,000 random skin colors all printed closer, and the unmarked ones within 1.6 ΔE. Grays kept their order. Of 4,096 near-whites, each one that was marked was at least 1 ΔE out of reach.
- The chart, by eye. Names of 255 bytes, in Hindi, with a newline, not in UTF-8, or like a draft's. A picture named `marked`, and a limit on file size.
- 24 more forms of CSV file, such as semicolons, UTF-16, a decimal comma, repeated columns, a last line cut short, LCh, no minus signs, and rows read back and forth. Each was read rightly or refused, or had its bad patch named.
