# Notes

## Open questions about the spec
- **How are the patches measured?** The spec doesn't say. The program takes CIELAB under D50, which is what a colorimeter reports. It doesn't read a scan of the sheet.
- **Which picture format?** The spec names none. The program reads and writes uncompressed 24-bit BMP, which loses nothing and keeps the print size. Pixels are taken to be sRGB.
- **Is any reduction of the error enough?** Patches that were typed in the wrong order give a useless correction that still reduces the error. So the program also refuses one that leaves a large error, or that makes skin or grays visibly worse.

## Rules that must always hold
1. Pure white stays exactly white, so the background takes no ink.
2. A correction is accepted only if it reduces the error on patches that were left out of the fitting.
3. The SIMD code gives exactly the pixels and marks of the plain fixed-point version.
4. Grays, and skin from the darkest to the lightest, print closer to the picture than they did without the correction.
5. Colors that the printer can't reach are marked, and never on the picture that gets printed.
6. My original pictures and measurements are never overwritten, and a corrected picture keeps its size.
