# Notes

## What must always hold
1. Two released files of a sample never disagree at the tolerance that it has at that moment, even
   when an upload races a change of tolerance.
2. An unread marker never counts for or against a file, and too few shared markers never verify or
   quarantine one.
3. A researcher never sees or downloads a file that's quarantined or has no label. Rule 6 wins over
   this: their own list of wrong downloads names a file that they got before it was hidden, with
   what they were sent, and says only that it isn't released.
4. Only a curator or an admin changes a label or a tolerance.
5. A file's bytes never change, and no file is lost.
6. Everyone who downloaded a file under a wrong label is listed. So a file's bytes leave only by a
   download, which has recorded who got them and under which name. Part of a file goes only to
   someone who may download all of it, and counts as a download. An unlabeled file has no name to
   record, and only staff can download it.
7. A suggestion never trades a name that the markers support for one that they don't, going by the
   files that its mistake doesn't involve. Each of its changes gives its file another name, or none.
   Its `tied` and `opposed` are true of the files as they're stored now.
8. From the first start that has an `ADMIN_NAME`, there's always an admin who isn't disabled. Nobody
   but such an admin changes an account's role or disables it.
9. A correction is saved with all of its labels and the releases that it causes, or not at all. It
   releases a file that it doesn't list only if a released file of its sample agrees with it and
   none disagrees, and it never renames such a file.
10. A change of tolerance renames no file, and is saved with all of its quarantines and releases or
    not at all. A preview saves nothing, and lists exactly the changes that the same request would
    make to the same store.
11. Every file that's listed as a match agrees with the one that was asked about, at the tolerance
    of the match's name, and has another name. Asking for matches changes nothing, and doesn't count
    as a download.

## Other rules

### Uploads and lists
- A name has 1 to 64 ASCII letters, digits, dots, dashes or underscores, and begins with a letter or
  a digit. Case matters, since `phyB` and `PHYB` mean different things to a geneticist.
- A well has one labeled file. Paired reads go in one archive, and a plate that's run again is
  registered as a new plate. An empty file is accepted, and takes its well. An unlabeled file frees
  its well, and can't be given a label while another file has that well.
- The same bytes may be uploaded twice, even under two names, and only their `sha256` shows it.
- A list ignores a filter that's empty or unknown.

### Markers
- `A`, `AA` and `A/A` are one genotype, but `AAAG` and `AAGG` differ. A genotype has up to 8
  alleles, and is unread if any of them is.
- The lab has to write each marker in one notation. `0/1` and `A/G` disagree, and so do `12` and
  `21`, which are each one allele. `0` is an allele, as in VCF's `0/1`, and doesn't mean unread.
- A spelling that isn't known, such as an IUPAC code, gets 400. So does a run of zeros, such as
  PLINK's `00`, which has to be sent as `-`. So does a number with a leading zero and no slash,
  since `01` may mean `0/1`, and so do two markers whose names hash alike.
- If two profiles share too few markers, the comparison says nothing, even if some of them differ.
  With enough, they agree if differing × 100 is at most tolerance × shared, and otherwise disagree.
- A file is compared with each released file of its sample, one at a time, and quarantined files
  never outvote one. So a sample's first file is trusted until a curator relabels it. A suggestion
  only blames it if the mistake also moved a sample that's known from elsewhere. If two new samples
  were swapped on their first plate, every later plate is blamed, however many agree.
- A curator can't overrule the markers for one file. If it has more miscalls than the tolerance
  allows, they take its label off, and it's uploaded again.

### Corrections
- A correction changes a file's sample name, and its well stays where the file was read.
- A correction by hand lists up to 2,000 changes, and gets 409 if any `from` is out of date.
- A corrected name is checked as an upload's is. A file that disagrees with its new name is
  quarantined under it, so one that's released first can quarantine a later one. A correction by
  hand checks them as they're listed. An approval takes the confirmed names first and then the rest,
  each as listed. The saved correction has them as they were checked.
- It then goes once through the quarantined files that it doesn't list, of every sample in its
  `from` and `to` names, on any plate, oldest upload first. It releases each one that rule 9 allows,
  which then counts for those after it. Those are in its `changes` in that order, with the same
  `from` and `to`, and the correction is in each file's `corrections`.

### Tolerances
- A sample's own tolerance can be set before the sample has files.
- A change of tolerance rechecks its sample, or for the lab every sample without its own, on all
  plates, even if `to` equals `from`. First it goes through their released files, oldest upload
  first, and quarantines each that disagrees with an older one that's still released. Then it goes
  once through their quarantined files, as any correction does. So going back to an earlier
  tolerance isn't an undo: the older file stays, even if it was the one in quarantine before.
- It's saved as a correction, even if no file changed. Its `changes` are the quarantines and then
  the releases, each oldest first, with the same `from` and `to`.
- A request to change a tolerance, or to preview that, gets 400 for a missing field or a bad value,
  such as a fraction, or a null `from` or `to` for the lab. Only a valid one gets 409 for a `from`
  that's stale.

### Suggestions and matches
- A mistake is suggested if it renames the quarantined file or the one in its `compared_with`, and
  confirms more names than it contradicts. It lists its changes in the order that their files were
  uploaded. Quarter turns are tried only on square plates.
- Of suggestions with the same margin and as many changes, those that rename the quarantined file
  come before the others. Within each, swaps come first, by when the other file was uploaded. Then
  come shifts, shortest first and right before left, and then turns of 90, 180 and 270 degrees.
  Mistakes that make the same changes, with the same findings, are suggested once, as the first.
- A shift is of a whole row's samples. A shift of part of a row, a shift into another row and a swap
  between two plates aren't suggested, and nor is a shift that moved only new samples.
- A name that a suggestion calls `confirmed` can still end in quarantine when it's approved.
- In a shift, a file that would lose its label gets a name that was left over, if exactly one fits.
- For `opposed`, the other plates are all but the suggestion's own `plate`, which may not be that of
  the file that was asked about. A file that would lose its label counts as renamed.
- A file with no label can match a file of any name.

### Downloads
- A download counts as wrong unless the file is now released under the name that it was sent with.
  So staff who download a quarantined file are listed too.
- A download counts even if it's cut off, or the reply has none of the file, as with a 416. It's
  refused if it can't be recorded, as on a full disk.
- A person's own list of wrong downloads ignores `correction`, which would tell a researcher what
  was done to a hidden file.
- A download can be resumed after a correction or a restart, with the same `ETag`. The rest is sent
  and recorded under the name that the file has by then.
- A stored file that's damaged gets 503, or a download that breaks off. A range far from an altered
  byte is still sent.

### Accounts
- Accounts are disabled, never removed. An admin chooses a person's first password. There's no reset
  for a forgotten one.
- An admin may disable or demote another admin, even the one made from `ADMIN_NAME`. A request on
  their own account gets 403 `outranked`.
- A start with an `ADMIN_NAME` that's new adds another admin.

### Limits
- Memory limits how many files can be stored. With 256 MB, writes got 507 after about 10,000 files
  of 128 markers, and a very large change can get 413 or 503 for memory.
- A correction, a change of tolerance or a preview that's too large for 30 s gets 503, and saves
  nothing. A curator then has to take some of its files' labels off first, and put them back
  afterward. A change that takes over 10 s can also get 503 if another correction is waiting, and
  works when it's retried alone.
- A sample may have any number of files, but each file that's uploaded, renamed or rechecked is
  compared with all of them, while other writes and downloads wait. A preview takes about a third as
  long as its change, so one can succeed for a change that then gets 503. Asking for matches goes
  through every stored file, but doesn't make writes wait. These times are for 128 markers:

  | Work | Time |
  |-|-|
  | Approving a turned plate of 384 wells | 3 s if its samples have 3,500 files each, and 20 s for 13,000 |
  | Releasing files of one sample | 1 s for 1,536 and 23 s for 6,000, and 8,000 are too many |
  | Lowering one sample's tolerance | 3 s for 1,536 files, and 25 s for 4,600 |
  | A change of tolerance that changes 230,000 files of small samples | 23 s |
  | Counting `opposed` for a turned plate of 1,536 wells and two samples, each with 3,000 quarantined files | 1 to 2 s |
  | Finding a file's matches | 0.1 s for each 100,000 files |
  | Listing by status, if a sample's files have each read 8 markers but share fewer | 2 s for 1,500, growing with their square |
