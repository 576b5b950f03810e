# printfix

Learns a small photo printer's color errors from a test sheet, and corrects portraits for it.
