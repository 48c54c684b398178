# Notes

## Open questions about the spec
Each has the answer that the program gives today.
- **How few shared markers are too few?** Fewer than 8 that both profiles have read. Below that the
  comparison says nothing, even if some of them differ.
- **Is any genotyping error allowed for?** No. With enough shared markers, one difference
  quarantines a file, and a curator can't overrule the markers. For a miscalled marker, a curator
  takes the label off, and the file is uploaded again.
- **Which earlier profiles count?** Those of all released files with the same sample name, one at a
  time. So a sample's first file is trusted until a curator relabels it. A suggestion only blames it
  if the mistake also moved a sample that's known from elsewhere. If two new samples were swapped on
  their first plate, every later plate is blamed, however many agree. The alternative is to let
  quarantined files outvote a released one.
- **Does `0` mean unread?** No. It's an allele, as in VCF's `0/1`. A run of zeros, such as PLINK's
  `00`, gets 400, and has to be sent as `-`.
- **Does the lab write each marker in one notation?** It has to. `0/1` and `A/G` disagree, and so do
  `12` and `21`, which are each one allele. The alternative is to register each marker's alleles.
- **Can a well have several files?** It has one labeled file. Paired reads go in one archive, and a
  plate that's run again is registered as a new plate.
- **What is a shifted row?** A whole row's samples, slid left or right by up to half its length.
  A shift of part of a row, a shift into another row and a swap between two plates aren't
  suggested, and nor is a shift that moved only new samples. A curator corrects those by hand. A
  longer shift that leaves empty wells is suggested as a short one the other way, which gives those
  wells the lost samples' names, as `undecided`.
- **How many files may one sample have?** There's no limit, but each file that's uploaded or renamed
  is compared with all of them, and other writes and downloads wait. With 128 markers, approving a
  turned plate of 384 wells takes about 3 s if its samples have 3,500 files each, and 20 s if they
  have 13,000. It's stopped at 30 s. A list by status slows with the square of a sample's files if
  they have each read 8 markers but share fewer, and takes 2 s for 1,500 of those.
- **Does a correction move a file's well?** No. The label is the sample name, and the well stays
  where the file was read.
- **Does rule 3 or rule 6 win, when a researcher downloaded a file that's now hidden?** Rule 6.
  Their own list names the file, with what they were sent, and says only that it isn't released.

## What must always hold
1. A file whose markers disagree with its sample's released files is never released under that name.
2. An unread marker never counts for or against a file, and too few shared markers never verify or
   quarantine one.
3. A researcher never sees or downloads a file that's quarantined or has no label.
4. Only a curator changes a label, and a correction changes all of its labels or none.
5. A file's bytes never change, and no file is lost.
6. Everyone who downloaded a file under a wrong label is listed.
7. A suggestion never trades a name that the markers support for one that they don't, going by the
   files that its mistake doesn't involve.
8. There's always an admin who isn't disabled, and nobody but such an admin changes an account's
   role or disables it.
9. A correction releases a file that it doesn't list only if a released file of its sample agrees
   with it and none disagrees, and it never renames such a file.
10. A correction and the releases that it causes are saved together or not at all.

## Other rules
- A name has 1 to 64 ASCII letters, digits, dots, dashes or underscores. Case matters, since `phyB`
  and `PHYB` mean different things to a geneticist.
- `A`, `AA` and `A/A` are one genotype, but `AAAG` and `AAGG` differ. A genotype has up to 8
  alleles, and is unread if any of them is. A spelling that isn't known, such as an IUPAC code, gets
  400. So does a number with a leading zero and no slash, since `01` may mean `0/1`.
- An empty file is accepted, and takes its well. Two markers whose names hash alike get 400.
- A list ignores a filter that's empty or unknown.
- A corrected name is checked as an upload's is, in the order that the changes are listed. A file
  that disagrees with its new name is quarantined under it, so one that's released earlier in the
  list can quarantine a later one.
- A suggestion lists its changes in the order that their files were uploaded. An approval doesn't
  check them in that order: it takes the confirmed names first and then the rest, each as listed.
  The correction that it saves lists them as they were checked.
- A correction by hand has up to 2,000 changes, and gets 409 if any `from` is out of date.
- Once a correction's own changes are made, by hand or by approval, it goes once through the
  quarantined files that it doesn't list, of every sample in its `from` and `to` names, on any plate,
  oldest upload first. It releases each one that rule 9 allows, which then counts for those after it.
- Those releases come at the end of the correction's `changes`, in that order, with the same `from`
  and `to`, and the correction is in each file's `corrections`. They don't count toward the 2,000,
  and a suggestion doesn't list them.
- Any other file stays in quarantine until a later correction lists or clears it, even if it has lost
  its rival. An upload or a restart releases no other file.
- An unlabeled file frees its well, and can't be given a label while another file has that well.
- A mistake is suggested if it renames the quarantined file or the one in its `compared_with`, and
  confirms more names than it contradicts. The greatest margin comes first, and then the fewest
  changes. Quarter turns are tried only on square plates.
- Of suggestions that still tie, those that rename the quarantined file come before the others.
  Within each, swaps come first, by when the other file was uploaded. Then come shifts, shortest
  first and right before left, and then turns of 90, 180 and 270 degrees. Mistakes that make the
  same changes, with the same findings, are suggested once, as the first of them.
- In a shift, a file with no source well keeps its name if it's at the row's edge and the markers
  support that. Otherwise it takes a name that the shift left over if exactly one fits, or gets
  none.
- A download counts as wrong unless the file is now released under the name that it was sent with.
  So staff who download a quarantined file are listed too. An unlabeled file's download has no name,
  and isn't recorded.
- A person's own list of wrong downloads ignores `correction`, which would tell a researcher what
  was done to a hidden file.
- A download counts even if it's cut off, and is refused if it can't be recorded, as on a full disk.
- Accounts are disabled, never removed. An admin chooses a person's first password. There's no reset
  for a forgotten one.
- An admin may set the role and `disabled` of any account but their own, including another admin's
  and the one made from `ADMIN_NAME`. A request on their own gets 403 `outranked`.
- An admin who has just been disabled or demoted changes no account, even by a request that was
  already under way.
