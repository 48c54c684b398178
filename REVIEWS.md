# Reviews

The owner has answered both reviews below. Bug 1 is mended, and so are items 1 and 2 of the first
review and item 1 of the second, as README.md describes. For item 5 of the second, README.md now
says that resuming needs `If-Range`. The rest stay as they were seen.

## 2027-01-09, at 1da5ad1
One small bug was found. Nothing that was tried lost data, panicked, or showed a researcher a hidden
file. X is markers `m1` to `m20`, all `AA`, Y is the same, all `CC`, and X(m1) is X with `m1` as
`GG`. Plates are 8 by 12, and each case starts on a new store.

### What was tried, on the built server
- Odd genotypes, wells, names and filters. Uploads that were cut short, repeated under one key, or
  raced for a well or a name. No token, and callers demoted or disabled in the middle of a request.
- Restarts and kills, a second server on the same folder, and stored bytes that were cut, altered
  or removed. A damaged file gets 503 or a broken download, and never arrives whole.
- 2,100 random uploads, corrections, changes of tolerance, downloads and kills, against a separate
  model of the statuses, matches and wrong downloads. It always agreed.
- 500 random swaps, shifts and turns, some with replicates or a missing file. Approving the first
  suggestion never left a file that had markers released under a wrong name.
- A file of 5 GB came back intact. A correction that released 92,160 files took 29 s, and one that
  was too large got 503 and left its label as it was. A full disk wasn't tried.

### Bugs
**1. A suggested shift lists "changes" from a name to the same name.** It can happen in a row that
has replicates and a well with no file.
- Input: upload (Col, X) to A1 and (Ler, Y) to A2 of P1. On P2, upload (Col, X) to A1, (Col, X) to
  A3 and (Ler, X) to A4. Ask for A4's suggestions.
- Right answer: one suggestion, whose only change is A4 from Ler to Col. README.md said that a
  suggestion "lists every file that the mistake renames, and no other", and NOTES.md says that
  mistakes that make the same changes are suggested once.
- What it did: it gave three. `shift-A-right-2` has that change. `shift-A-right-1` also has A3 from
  Col to Col, as `undecided`, and `shift-A-left-4` has both A1 and A3 like that, though both are
  verified. An approval saves such entries in the correction.
- The file that's asked about can be one of them. Set the lab's tolerance to 5 first, and on P2 use
  X(m1) for A1 and X(m2) for A3. A3 is quarantined, and gets two suggestions that rename only A4.
  After the first is approved, A3 is still in quarantine as Col. NOTES.md only allows a suggestion
  that renames the quarantined file or the one in its `compared_with`, so it should get none.

### For the owner to decide
Each of these was seen, and follows from NOTES.md or README.md. The most harmful come first.
1. **Approving can verify the wrong names.** Two new samples are swapped on their first plate, and
   two later plates are right. The only suggestion for the third plate's files is to swap them, with
   2 confirmed and none contradicted. Once it's approved they're verified under the wrong names, and
   the second plate's stay in quarantine. Should a suggestion warn that more files oppose it?
2. **One well can hide a whole turn or shift,** since a suggestion that would break rule 7 for one
   file is dropped. Should that file keep its name, and the rest be suggested?
   - A plate of known samples has the control Col in A1 and H12, and is turned 180 degrees. With all
     96 files, the turn is suggested. Without H12's, the 94 quarantined files each get only a pair
     swap, which makes 47 approvals. Uploading an empty file for H12 brings the turn back. It's
     also lost if H12 is a new line with Col's markers.
   - Ten known samples slide right by one, and the first well gets its own sample again. In A1 to
     A10, the shift is suggested. In A2 to A11, as when a lab leaves the edge wells empty, nine
     files are quarantined with no suggestion.
3. **A wrong upload can take a name from the right files.** Upload Col as Y and then twice as X, and
   take the first one's label off. The two X files stay in quarantine, and a new Col that matches
   neither is released. It's then the file that later uploads have to agree with.
4. **An `undecided` change can spoil a right label.** A row of 12 slides right by 8, leaving eight
   wells with no markers. The first suggestion is a shift left by 4, and approving it releases those
   eight files under the lost samples' names. And where A1 and H12 were swapped, the second
   suggestion is a turn that would unlabel two replicates that verify each other.
5. **A tolerance hides a swap of close relatives.** At 5, swapped files of Col (X) and NIL (X(m1))
   are both verified.
6. **Too few markers release a file even if all of them differ.** Two files of one sample that
   differ at all 7 of their shared markers are both released, and the second is just `unverified`.
7. **A tool that writes unread as `0` or `0/0` breaks rule 2 with no warning.** Two failed wells
   with eight such markers verify each other, and one such marker quarantines a good file.
8. **A researcher can get no matches where a technician gets one,** if the match is in quarantine.
   This is the open question in NOTES.md.
9. **Suggestions are slow on a plate of a few large samples,** and NOTES.md only gives times for
   approving. On a turned plate of 1,536 wells and two samples, each with 3,072 earlier files of 128
   markers, asking took 15 s and gave 781 suggestions. Approving took 14 s.

## 2027-01-09, second review, at a53b79a
No new bug was found, but bug 1 above is still open, and can do more harm than was seen then. X and
Y are as above, and plates are 8 by 12.

### What was tried, on the built server
- 31,687 requests for suggestions on small random plates, with new samples, replicates, partial
  panels, miscalls and one or two mistakes. A separate model always gave the same changes, findings
  and order, though it shares bug 1. All 5,633 approvals worked, and got 409 when repeated.
- Six people downloading during 421 corrections. No list showed half a correction, and the 11,569
  wrong downloads were exactly those that the clients had been sent, across 85 pages.
- A store from before there were tolerances. It opened with the same data, sessions and keys. The
  older build then refused to start on it once a tolerance had been changed, and lost nothing.
- Full memory, and writes that fail at a limit on file size, which stood in for a full disk. Writes
  got 507 or 503, downloads went on, and every accepted file was there after a restart.
- Ranges, conditional requests, and resuming a damaged file, which gets 503. Chunked, compressed,
  multipart and 72 s uploads, and one key with different bytes. Odd account names and passwords,
  and tokens after a logout or a change of password.
- Corrections of 23,040 files with the longest markers, and of 100,608 files in a store of 201,216.
  One for all 201,216 saved nothing, but got 413 for memory after 18 s, where NOTES.md only has 503.

### Bugs
**Bug 1 again: approving one of its Col to Col "changes" can quarantine a verified file.**
- Input: let X10 be only `m1` to `m10` of X. Upload (Col, X10) to A1 and (Ler, Y) to A2 of P1. On
  P2, upload (Col, X10) to A1, (Col, X(m20)) to A3 and (Ler, X) to A4. A3 is verified, and a
  researcher downloads it. Approve A4's second suggestion, `shift-A-right-1`.
- Right answer: the only rename is A4 to Col, so A3 stays verified, and A4 stays in quarantine for
  disagreeing with it. That's what approving `shift-A-right-2` does, which has the same rename.
- What it did: it verified A4 and quarantined A3, though the suggestion said that none was
  contradicted. The researcher then got 404 for A3, and was listed for a wrong download.

### For the owner to decide
Each of these was seen. The most harmful come first.
1. **On a plate of new samples with one control, a turn or a shift is ranked below a pair swap.**
   Upload Col to P1. P2 has Col in A1 and 95 new samples, and is turned 180 degrees. Only A1 is
   quarantined. The swap of A1 and H12 and the turn each confirm one name, so the swap comes first,
   for its fewer changes.
   - Approving it empties the quarantine and leaves 94 files released under wrong names. Nobody who
     downloaded those is listed, and the turn is no longer offered.
   - If the plate is then run again correctly, its 94 right files are quarantined, and the only
     suggestion for each is to swap it to the wrong name.
   - It's the same with two controls in A1 and H12, and with one control in a shifted row. Controls
     in A1 and A2 put the turn first.
   - The markers can't tell the two mistakes apart, and README.md's warning about `undecided` names
     makes the swap look the safer one. Should a suggestion say that another fits equally well, and
     README.md say where to put controls?
2. **The same bytes can verify themselves, or be released as two samples.** Upload one file as
   (Col, X) to A1 and A2, and as (Ler, Y) to A3. Both Cols are verified and Ler is released, though
   all three have one `sha256`. So a script that sends the wrong path goes unnoticed. Should a
   repeat of a file that isn't empty be flagged?
3. **A long change gets 503 well before 30 s if another curator is waiting.** With 4,000 files of
   one sample and 128 markers, lowering the tolerance takes 11 s, and a login or a new plate waits
   for it. If a correction of one file is sent 2 s in, that goes ahead after 10 s, and the change of
   tolerance gets 503 and saves nothing. It works when it's retried alone. This is the library's way
   of sharing the store, but NOTES.md only explains that 503 as a change that's too large.
4. **A `confirmed` name can still end in quarantine,** since a suggestion leaves out the files that
   its mistake involves, and an approval doesn't. In the bug's input, `shift-A-right-2` has 1
   confirmed and none contradicted, and releases nothing. It happened 35 times in the 5,633
   approvals. Should a suggestion show which files it would release, as a preview does?
5. **`curl -C -` can't resume a download,** and stops with error 33, though files go up to 256 GiB.
   A range is only sent if `If-Range` has the file's `ETag`, which README.md doesn't say.
6. **Memory limits how many files can be stored,** and neither README.md nor NOTES.md says so. With
   `STET_MEMORY=256M`, uploads got 507 after 10,251 files of 128 markers, and so did a curator's
   correction. With 512M and 12,288 files, a change of tolerance that would release 10,752 passed
   its preview, and then got 503 for memory.
