# Notes

## Open questions about the spec
Each has the answer that the program gives today.
- **How few shared markers are too few?** Fewer than 8 that both profiles have read. Below that the
  comparison says nothing, even if some of them differ.
- **Is any genotyping error allowed for?** No. With enough shared markers, one difference
  quarantines a file, and a curator can't overrule the markers. For a miscalled marker, a curator
  takes the label off, and the file is uploaded again.
- **Which earlier profiles count?** Those of all released files with the same sample name, one at a
  time. So a sample's first file is trusted until a curator relabels it.
- **Can a well have several files?** It has one labeled file. Paired reads go in one archive, and a
  plate that's run again is registered as a new plate.
- **What is a shifted row?** A whole row's samples, slid left or right by up to half its length.
  A shift of part of a row, a shift into another row and a swap between two plates aren't
  suggested. A curator corrects those by hand.
- **Does a correction move a file's well?** No. The label is the sample name, and the well stays
  where the file was read.

## What must always hold
1. A file whose markers disagree with its sample's released files is never released under that name.
2. An unread marker never counts for or against a file, and too few shared markers never verify or
   quarantine one.
3. A researcher never sees or downloads a file that's quarantined or has no label.
4. Only a curator changes a label, and a correction changes all of its labels or none.
5. A file's bytes never change, and no file is lost.
6. Everyone who downloaded a file under a wrong label is listed.
7. A suggestion never trades a name that the markers support for one that they don't.
