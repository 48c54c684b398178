# Notes

## Open questions about the spec
- May a `Range` with no `If-Range` still get a part if `If-Match` has the file's `ETag`? It does,
  and always has. `attachments.send` takes either header, and a route can't hide one from it. Rules
  17 and 18 hold for such a part too. The route could refuse the request, but can't give it 200.

## What must always hold
1. Two released files of a sample never disagree at the tolerance that it has at that moment, even
   when an upload races a change of tolerance.
2. An unread marker never counts for or against a file, and too few shared markers never verify or
   quarantine one.
3. A researcher never sees or downloads a file that's quarantined or has no label. Rule 6 wins over
   this: their own list of wrong downloads names a file that they got before it was hidden, with
   what they were sent, and says only that it isn't released.
4. Only a curator changes a label, and a correction changes all of its labels or none.
5. A file's bytes never change, and no file is lost.
6. Everyone who downloaded a file under a wrong label is listed.
7. A suggestion never trades a name that the markers support for one that they don't, going by the
   files that its mistake doesn't involve.
8. From the first start that has an `ADMIN_NAME`, there's always an admin who isn't disabled. Nobody
   but such an admin changes an account's role or disables it.
9. A correction releases a file that it doesn't list only if a released file of its sample agrees
   with it and none disagrees, and it never renames such a file.
10. A correction and the releases that it causes are saved together or not at all.
11. Only a curator or an admin changes a tolerance. The change renames no file, and is saved with
    all of its quarantines and releases or not at all.
12. A preview saves nothing, and lists exactly the changes that the same request would make to the
    same store.
13. Every file that's listed as a match agrees with the one that was asked about, at the tolerance
    of the match's name, and has another name.
14. Asking for matches changes nothing, and doesn't count as a download.
15. A suggestion's `tied` and `opposed` are true of the files as they're stored now.
16. Every change in a suggestion gives its file another name, or none. A correction by hand may have
    the same `from` and `to`.
17. Part of a file goes only to someone who may download all of it, and counts as a download.
18. A file's bytes leave only by a download, which has recorded who got them and under which name.
    An unlabeled file has no name to record, and only staff can download it.

## Other rules
- A name has 1 to 64 ASCII letters, digits, dots, dashes or underscores. Case matters, since `phyB`
  and `PHYB` mean different things to a geneticist.
- Two profiles need 8 markers that both have read. With fewer, the comparison says nothing, even if
  some of them differ. With enough, they agree if differing × 100 is at most tolerance × shared, and
  otherwise disagree.
- A tolerance is a whole percent from 0 to 25. The lab's starts at 0, also in a store from before
  there were tolerances. A sample's own wins over it, and can be set before the sample has files.
- Uploads, statuses, corrections and suggestions all use the tolerance of the name that's being
  tried. A curator can't overrule the markers for one file. If it has more miscalls than that
  allows, they take its label off, and it's uploaded again.
- A file is compared with each released file of its sample, one at a time, and quarantined files
  never outvote one. So a sample's first file is trusted until a curator relabels it. A suggestion
  only blames it if the mistake also moved a sample that's known from elsewhere. If two new samples
  were swapped on their first plate, every later plate is blamed, however many agree.
- `0` is an allele, as in VCF's `0/1`, and doesn't mean unread. A run of zeros, such as PLINK's
  `00`, gets 400, and has to be sent as `-`.
- The lab has to write each marker in one notation. `0/1` and `A/G` disagree, and so do `12` and
  `21`, which are each one allele.
- `A`, `AA` and `A/A` are one genotype, but `AAAG` and `AAGG` differ. A genotype has up to 8
  alleles, and is unread if any of them is. A spelling that isn't known, such as an IUPAC code, gets
  400. So does a number with a leading zero and no slash, since `01` may mean `0/1`.
- A well has one labeled file. Paired reads go in one archive, and a plate that's run again is
  registered as a new plate.
- A sample may have any number of files, but each file that's uploaded or renamed is compared with
  all of them, and other writes and downloads wait. With 128 markers, approving a turned plate of
  384 wells takes about 3 s if its samples have 3,500 files each, and 20 s if they have 13,000. It's
  stopped at 30 s. A list by status slows with the square of a sample's files if they have each read
  8 markers but share fewer, and takes 2 s for 1,500 of those.
- An empty file is accepted, and takes its well. Two markers whose names hash alike get 400.
- A list ignores a filter that's empty or unknown.
- A correction changes a file's sample name, and its well stays where the file was read.
- A corrected name is checked as an upload's is, in the order that the changes are listed. A file
  that disagrees with its new name is quarantined under it, so one that's released earlier in the
  list can quarantine a later one.
- A suggestion lists its changes in the order that their files were uploaded. An approval doesn't
  check them in that order: it takes the confirmed names first and then the rest, each as listed.
  The correction that it saves lists them as they were checked.
- A correction by hand has up to 2,000 changes, and gets 409 if any `from` is out of date.
- Once a correction's own changes are made, by hand or by approval, it goes once through the
  quarantined files that it doesn't list, of every sample in its `from` and `to` names, on any
  plate, oldest upload first. It releases each one that rule 9 allows, which then counts for those
  after it.
- Those releases come at the end of the correction's `changes`, in that order, with the same `from`
  and `to`, and the correction is in each file's `corrections`. They don't count toward the 2,000,
  and a suggestion doesn't list them.
- A change of tolerance rechecks its sample, or for the lab every sample without its own, on all
  plates, even if `to` equals `from`. First it goes through their released files, oldest upload
  first, and quarantines each that disagrees with an older one that's still released. Then it goes
  once through their quarantined files, as any correction does.
- It's saved as a correction, even if no file changed. Its `changes` are the quarantines and then
  the releases, each oldest first, with the same `from` and `to`, and have no limit of 2,000.
- Going back to an earlier tolerance isn't an undo. Of two released files that disagree, the older
  stays, even if it was the one in quarantine before.
- A request to change a tolerance, or to preview that, gets 400 for a missing field or a bad value,
  such as a null `from` or `to` for the lab. Only a valid one gets 409 for a `from` that's stale.
- Any other file stays in quarantine until a later correction lists or clears it, even if it has
  lost its rival. An upload or a restart releases no other file.
- A correction or a change of tolerance that's too large for 30 s gets 503 and saves nothing, and so
  does a preview. With 128 markers, releasing 1,536 files of *one* sample takes 1 s, 6,000 take
  23 s, and 8,000 are too many. A curator then has to take some of their labels off first, and put
  them back afterward.
- A change of tolerance compares every two released files of each sample that it covers, while other
  writes and downloads wait. With 128 markers, lowering it takes 3 s for 1,536 files of one sample
  and 25 s for 4,600. Changing 230,000 files of small samples takes 23 s. A preview takes about a
  third as long, so one can succeed for a change that then gets 503.
- An unlabeled file frees its well, and can't be given a label while another file has that well.
- A mistake is suggested if it renames the quarantined file or the one in its `compared_with`, and
  confirms more names than it contradicts. The greatest margin comes first, and then the fewest
  changes. Quarter turns are tried only on square plates.
- Of suggestions that still tie, those that rename the quarantined file come before the others.
  Within each, swaps come first, by when the other file was uploaded. Then come shifts, shortest
  first and right before left, and then turns of 90, 180 and 270 degrees. Mistakes that make the
  same changes, with the same findings, are suggested once, as the first of them.
- For `opposed`, the other plates are all but the suggestion's own `plate`, which may not be that of
  the file that was asked about. A file that would lose its label counts as renamed.
- Each suggestion's files are compared with the quarantined files of their names. With 128 markers,
  that takes 1 to 2 s for a turned plate of 1,536 wells and two samples, each with 3,000 of those.
- A shifted row is a whole row's samples, slid left or right by up to half its length. A shift of
  part of a row, a shift into another row and a swap between two plates aren't suggested, and nor is
  a shift that moved only new samples. A curator corrects those by hand. A longer shift that leaves
  empty wells is suggested as a short one the other way, which gives those wells the lost samples'
  names, as `undecided`.
- In a shift or a turn, a file whose source well is off the plate or has no labeled file keeps its
  name if the markers support that, and isn't listed. Otherwise it gets none, or in a shift a name
  that was left over, if exactly one fits.
- A match is a labeled file on any plate that rule 13 allows. For a file with no label, every name
  is another name. The smallest exact ratio of differing to shared markers comes first, then the
  most shared, and then the oldest upload. The reply has the first 20, and its `total` counts all.
- A researcher's `matches` and `total` have only released files, and they get 404 if they ask about
  a file that isn't released. So they can get fewer matches than a technician does.
- Asking for matches goes through every stored file, and doesn't make writes wait. With 128 markers,
  it takes about 0.1 s for each 100,000 files.
- A download counts as wrong unless the file is now released under the name that it was sent with.
  So staff who download a quarantined file are listed too. An unlabeled file's download has no name,
  and isn't recorded.
- A person's own list of wrong downloads ignores `correction`, which would tell a researcher what
  was done to a hidden file.
- A download counts even if it's cut off, and is refused if it can't be recorded, as on a full disk.
  It also counts if the reply has none of the file, as with a 416.
- A file keeps its `ETag` through a correction or a restart. The rest of a resumed download is sent
  and recorded under the name that the file has by then.
- A stored file that's damaged gets 503, or a download that breaks off. A range far from an altered
  byte is still sent, so check a resumed file against its `sha256`.
- Accounts are disabled, never removed. An admin chooses a person's first password. There's no reset
  for a forgotten one.
- An admin may set the role and `disabled` of any account but their own, including another admin's
  and the one made from `ADMIN_NAME`. A request on their own gets 403 `outranked`.
- An admin who has just been disabled or demoted changes no account, even by a request that was
  already under way.
- A start with an `ADMIN_NAME` that's new adds another admin. A new store that's started without one
  still starts, with no accounts.
