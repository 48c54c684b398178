# Catching swapped sample files

This is an HTTP service that stores a plant genomics lab's sequencing files, and catches the ones
that are mislabeled. A technician uploads each file with a sample name, a well on a plate and a few
genetic markers. If the markers disagree with that sample's other files, the file is *quarantined*,
so that researchers can't see it. The service then tests whether a pair swap, a shifted row or a
rotated plate explains it. A curator approves the new labels, and everyone who downloaded a file
under a wrong label is listed.

SPEC.md is the brief. NOTES.md has the rules that must always hold, the finer rules and the limits.
The last section here says what is proved and what is only tested.

## Running it

Build the server and start it:

    stet build
    ADMIN_NAME=root ADMIN_PASSWORD='a long password' tmp/main

It listens on `HOST` and `PORT`, which are 127.0.0.1 and 8080 unless you set them. It keeps
everything in the folder data, or the one that `DATA` names. The two `ADMIN_` settings make the
first account. Each name is used once, so a restart gives nothing back to an admin who was disabled
or demoted.

## Catching a swap

Run the examples on this page in order, in another terminal, against a new store. A line that begins
with `#>` is what the command above it prints. First, sign in and define some helpers. The replies
are JSON, and `show` picks out the fields that matter here.

```sh
U=127.0.0.1:8080
field() { grep -o "\"$1\":\"[^\"]*" | head -1 | cut -d'"' -f4; }
show() { grep -Eo "\"($1)\":[^,}]*" | tr -d '"' | paste -sd' ' -; }
TOKEN=$(curl -s $U/login --json '{"name":"root","password":"a long password"}' | field token)
api() { curl -s -H "Authorization: Bearer $TOKEN" "$@"; echo; }
plate() { api $U/plates --json '{"name":"'$1'","rows":8,"columns":12}'; }
echo reads > /tmp/reads.fastq
upload() { api -X POST -T /tmp/reads.fastq "$U/files?plate=$1&well=$2&sample=$3&markers=$4"; }
```

Upload two samples. They're unverified, since there's nothing to compare them with yet.

```sh
COL=m1:AA,m2:CC,m3:GG,m4:TT,m5:AG,m6:CT,m7:AA,m8:GG,m9:-
LER=m1:GG,m2:CC,m3:AA,m4:TT,m5:AG,m6:TT,m7:CC,m8:GG,m9:AA
plate P1
#> {"name":"P1","rows":8,"columns":12}
upload P1 A1 Col-0 $COL | show 'sample|status'
#> sample:Col-0 status:unverified
upload P1 A2 Ler-1 $LER | show 'sample|status'
#> sample:Ler-1 status:unverified
```

On a second plate they're swapped, so both files are quarantined. Staff can still download them.

```sh
plate P2
#> {"name":"P2","rows":8,"columns":12}
upload P2 A1 Col-0 $LER | show 'sample|status|shared|differing'
#> sample:Col-0 status:quarantined shared:8 differing:4
FILE=$(upload P2 A2 Ler-1 $COL | field id)
curl -s -H "Authorization: Bearer $TOKEN" $U/files/$FILE/content
#> reads
```

Ask what went wrong, and approve the answer. Both files get their right names, and the download
above is listed as wrong.

```sh
api $U/files/$FILE/suggestions | show 'summary|confirmed|contradicted|tied|opposed'
#> summary:The samples in A1 and A2 were swapped. confirmed:2 contradicted:0 tied:false opposed:0
SUGGESTION=$(api $U/files/$FILE/suggestions | field id)
api -X POST $U/files/$FILE/suggestions/$SUGGESTION/approve | show 'from|to|released'
#> from:Col-0 to:Ler-1 released:true from:Ler-1 to:Col-0 released:true
api $U/files/$FILE | show 'sample|status'
#> sample:Col-0 status:verified
api $U/wrong-downloads | show 'user|downloaded_as|released_as'
#> user:root downloaded_as:Ler-1 released_as:Col-0
```

## Before you approve a suggestion

A suggestion marks each new name as `confirmed` by the markers, `contradicted` or `undecided`. Its
*margin* is `confirmed` minus `contradicted`. The greatest margin comes first, and then the fewest
changes. The wrong file may be the earlier one, so look at a suggestion's `plate`.

**Finish uploading the plate first.** A file loses its label if the well that it came from has no
file yet, unless the markers support the name that it has.

**The markers can't settle a tie, so check a `tied` suggestion at the bench.** Its margin is the
same as another's in that reply, and coming first doesn't make it right. On a turned plate of new
samples with one control, a pair swap ties with the turn. Approving the swap would empty the
quarantine, and leave the rest released under wrong names.

**So put two different controls side by side in each row,** such as in columns 3 and 4. A control is
a sample that has a released file on another plate. A shift of one or two wells then confirms two
names and a turn confirms two in every row, where a swap confirms one. Keep them away from a row's
ends, where a shift loses them, and out of wells that a turn exchanges, such as A1 and H12.

**If a suggestion is `opposed`, suspect the sample's first file.** That counts the quarantined files
on other plates that have the present name of a file that it renames, and agree with that file. So
the present names may be right, and the released file that quarantined them wrong. The same mistake
made twice looks just the same, so check at the bench, and correct the first file by hand if it's
the wrong one. Neither `tied` nor `opposed` changes a suggestion's rank or id, or stops an approval.

**Check an `undecided` name at the bench before you approve it,** since it rests only on the wells'
positions. A shift is only suggested if it's of up to half a row. The markers can't tell a longer
one from a short one the other way with failed wells, so that's what is suggested, and it gives the
empty wells the lost samples' names.

**One file can still hide a shift or a turn.** A mistake isn't suggested if a file's source well has
another name, and the markers support only its present one. That happens when a control is opposite
a new line with the same markers. The other files then get pair swaps or nothing, so look at their
matches, and correct them by hand.

## Correcting a file by hand

When no mistake is suggested, or a name may be mistyped, ask which other samples a file's markers
match. Here a Ler-1 file comes in as Col-0, alone on its plate.

```sh
plate P3
#> {"name":"P3","rows":8,"columns":12}
FILE=$(upload P3 A1 Col-0 $LER | field id)
api $U/files/$FILE/suggestions
#> {"suggestions":[]}
api $U/files/$FILE/matches | show 'total|sample|status|plate'
#> total:2 sample:Ler-1 status:verified plate:P1 sample:Ler-1 status:verified plate:P2
```

**A match is a lead to check, since close relatives can match too.** A near-isogenic line may not
differ from its parent at any marker that both files have read. So look at how many are `shared` and
`differing`, and check at the bench whether that sample could have reached this well. Look at each
match's `status` too: if it's `quarantined`, its own name is in doubt, and it may be the one to
correct.

Once you're sure, a curator corrects the file that was asked about. `from` is the name that it has
now, or null if it has none, and `to` is the match's `sample`.

```sh
api $U/corrections --json '{"reason":"matches Ler-1, and the bench sheet agrees",
  "changes":[{"file":"'$FILE'","from":"Col-0","to":"Ler-1"}]}' | show 'from|to|released'
#> from:Col-0 to:Ler-1 released:true
```

If several files are wrong, as when part of a row slid, ask about each of them first, and then put
all of the changes in one correction.

A correction, by hand or by approval, also releases the other quarantined files of the samples that
it names, if a released file now agrees with them and none disagrees. They come at the end of its
`changes`. If a right file has nothing to agree with, it stays in quarantine until a later
correction lists or clears it, so correct it with the same `from` and `to`.

## Choosing a tolerance

Real genotyping miscalls a few markers. A tolerance is the percent of two files' shared markers that
may differ, from 0 to 25. The lab's starts at 0, so one difference quarantines a file. A sample can
have its own, which wins over the lab's.

**A swap between two samples that differ by no more than the tolerance goes unseen.** Its files are
verified under the wrong names, and their downloads aren't listed as wrong. So before you raise the
lab's, give each close relative, such as a near-isogenic line and its parent, a stricter one.

```sh
api $U/tolerances --json '{"sample":"Col-0","from":null,"to":0,"reason":"parent of the NILs"}' |
  show 'sample|from|to'
#> sample:Col-0 from:null to:0
```

Once a few plates that you trust have replicates, preview some values, which saves nothing. Here
Ws-2 gets five files of 48 markers. Three have one or two miscalls, and the last is really a
relative that differs at ten.

```sh
plate P4
#> {"name":"P4","rows":8,"columns":12}
differing_at() { seq 48 | awk -v n=$1 '{ print "m" $1 ($1 <= n ? ":GG" : ":AA") }' | paste -sd, -; }
COLUMN=0
for COUNT in 0 1 1 2 10; do
  COLUMN=$((COLUMN + 1))
  upload P4 A$COLUMN Ws-2 $(differing_at $COUNT)
done | show status
#> status:unverified status:quarantined status:quarantined status:quarantined status:quarantined

change() { echo "{\"sample\":null,\"from\":0,\"to\":$1,\"reason\":\"miscalls\"}"; }
preview() { api $U/tolerances/preview --json "$(change $1)"; }
for TO in 1 3 5 10 15 25; do
  echo "$TO% releases $(preview $TO | grep -o '"released":true' | wc -l)"
done
#> 1% releases 0
#> 3% releases 2
#> 5% releases 3
#> 10% releases 3
#> 15% releases 3
#> 25% releases 4
```

The count climbs while it takes in the miscalled files, and then levels off. If it climbs again, as
it does here at 25, it has probably reached files of the wrong plant. Take the lowest value at which
it has leveled off, look through that preview's files, and send the same request to make the change.

```sh
api $U/tolerances --json "$(change 5)" | show released
#> released:true released:true released:true
api $U/tolerances
#> {"lab":5,"samples":{"Col-0":0}}
```

Any two files of a sample have to agree, so allow for the miscalls of both. The fewer markers they
share, the higher it has to be to allow one: 3 for 48 markers, and 13 for 8. If one marker keeps
appearing in the files' `compared_with.differs_at`, suspect its assay first.

A change rechecks the stored files, so a lower tolerance can put released ones in quarantine. Once
you've changed one, a release from before there were tolerances can't open the store.

## Resuming a download

To resume a download, send one `Range`, with the file's `ETag` in `If-Range`. That gets 206 and the
part, or 416 if it starts past the end. A `Range` whose `If-Match` has the file's `ETag` also gets
that part, and one whose `If-Match` has another tag gets 412. A `Range` alone, several ranges,
`If-Match: *`, or an `If-Range` that isn't the file's `ETag`, get 200 and the whole file.

**So `curl -C -` alone stops with error 33.** Keep the download's `ETag`, and send it back. Then
check the file against its `sha256`, since the server can't vouch for the part that you already had.

```sh
download() { curl -fsS -H "Authorization: Bearer $TOKEN" "$@" $U/files/$FILE/content; }
download -o /tmp/got.fastq --etag-save /tmp/got.etag
truncate -s 3 /tmp/got.fastq    # This stands in for a download that was cut off.
download -o /tmp/got.fastq -C - -H "If-Range: $(cat /tmp/got.etag)"
echo "$(api $U/files/$FILE | field sha256)  /tmp/got.fastq" | sha256sum -c
#> /tmp/got.fastq: OK
```

## The API

The roles are researcher, technician, curator and admin, and each includes the ones before it.

| Route | Who | What it does |
|-|-|-|
| `POST /login` | anyone | Takes `name` and `password`, and gives a bearer `token` |
| `POST /logout`, `PUT /me/password` | researcher | The second takes `old_password` and `new_password` |
| `GET /plates` | researcher | Lists the plates |
| `GET /files`, `GET /files/:id` | researcher | Describes files. Filter by `plate`, `sample` or `status` |
| `GET /files/:id/content` | researcher | Downloads a file, named for its sample, and records that |
| `GET /files/:id/matches` | researcher | The closest 20 `matches` under other names, and the `total` of all |
| `GET /me/wrong-downloads` | researcher | What the caller downloaded under a wrong label |
| `POST /plates` | technician | Takes `name`, `rows` (up to 32) and `columns` (up to 48) |
| `POST /files?plate&well&sample&markers` | technician | The body is the file, of up to 256 GiB |
| `GET /files/:id/suggestions` | technician | The mistakes that explain a quarantined file, best first |
| `GET /corrections`, `GET /corrections/:id` | technician | Who changed which labels, and why |
| `GET /tolerances` | technician | Gives the `lab`'s, and the `samples` that have their own |
| `POST /files/:id/suggestions/:suggestion/approve` | curator | Applies one, or gives 409 if it has changed |
| `POST /corrections` | curator | Relabels by hand. Takes `reason`, and `changes` of `file`, `from` and `to` |
| `POST /tolerances` | curator | Takes `sample` (null for the lab), `from`, `to` and `reason`, and gives the correction. A sample's `from` or `to` is null for none of its own |
| `POST /tolerances/preview` | curator | Takes the same, and gives the `changes` that would follow |
| `GET /wrong-downloads` | curator | Everyone's. Filter by `correction` |
| `GET /users`, `POST /users` | admin | The second takes `name`, `password` and `role` |
| `PUT /users/:id` | admin | Takes `role` and `disabled`, for any account but the caller's |

Lists of `items` come in pages. Set `limit`, and pass `next` back as `from` until it's null. A write
can be retried safely with an `Idempotency-Key` header. `GET /healthz` says that the server is up.

**Markers** are up to 128 pairs such as `m1:AG,m2:120/124,m3:-`. An allele is a base or a number,
and their order doesn't matter. `-`, `.`, `?`, `N` or nothing means unread.

**A file's status** is `verified` if another released file of its sample agrees with it, and
`unverified` if none shares 8 read markers with it. Those two are *released*, and are all that a
researcher sees. The others are `quarantined`, and `unlabeled` after a correction to `"to": null`.
Its `compared_with` gives the file that decided that, how many markers are `shared` and `differing`,
and their names in `differs_at`.

**A match** is a labeled file under another name whose markers agree, at that name's tolerance. It
has its `file`, `sample`, `status`, `plate` and `well`, and how many markers are `shared` and
`differing`. The smallest ratio of differing to shared comes first, then the most shared, and then
the oldest. A researcher can only ask about a released file, and only released ones are listed or
counted for them.

## What is proved and what is only tested

What is proved holds for every input, and what is tested holds for the inputs that were tried. To
check it all, run `stet prove --thorough` and then `stet test --thorough --scripts`.

The numbers are those of the rules in NOTES.md. The proofs take on trust the library's store, and
that its sign-in gives each caller their own id and role.

The proofs start from a file's stored name, well and profile, which holds 64-bit hashes of its
markers. Reading those from a request is only tested, and so is writing a well's name, such as `B7`,
in a reply. They also take a lower id to mean an older file, which is only tested too.

**Markers and labels (1 and 2).** These things are proved:
- A comparison counts exactly the markers that both profiles have read. It decides nothing with
  fewer than 8, and otherwise disagrees exactly when more differ than the tolerance allows,
  whichever file came first.
- Wherever files agree or disagree below, it's at the tolerance of the name that's being tried: the
  sample's own, or else the lab's.
- No route leaves two released files of one sample that disagree, even one that changes a tolerance.
- No route puts a file in quarantine unless a released file of its sample disagrees with it. A new
  file is either released or quarantined, under the name that it came with.
- A released file is verified exactly when another released file of its sample agrees.

It's only tested that a reply's `compared_with` has the right file, counts and `differs_at`, and
that a `status` tells `quarantined` from `unlabeled`.

**What a researcher sees (3).** These things are proved:
- The routes that describe, list and send files give a researcher only released ones, and the file
  in a `compared_with` is always a released one. No other route can reach the bytes.
- Looking up a hidden file by its id is refused just as if it had never been uploaded.
- A wrong download's `released_as` is never the name of a file in quarantine.

It's only tested that a researcher is refused the staff's routes that name hidden files, such as
suggestions and corrections, and that their whole reply from any route is the same whatever is
hidden.

Three things aren't hidden. A list is slower if it skips many hidden files. Their own list of wrong
downloads names a file that they got before it was hidden. And a correction to a hidden file can
release another, which they then see.

**Corrections and files (4, 5 and 9).** These things are proved:
- No route changes a label unless a curator asks, and a new correction records that change. Every
  change that a correction records is made.
- A correction by hand or by approval that succeeds gives each file in the request, or in the
  suggestion, the name that was asked for.
- Any other file that it changes is of a sample that it names, and goes from quarantine to release
  under the same name. A released file of that sample agrees with it, and none disagrees.
- The pass that releases those files takes the oldest first, and releases each one that meets that
  test at its turn. So two files in quarantine can't clear each other.
- No route changes which stored bytes a file has, its markers or its well. None removes a file, a
  correction or the record of a download.

It's only tested that a valid upload or correction is accepted, that a correction's names are
checked in the order that NOTES.md gives, that every correction makes that pass and lists its
releases last and oldest first, that a crash leaves all of a correction and its releases or none,
and that the bytes come back as they were sent.

**Tolerances (4 and 10).** These things are proved:
- No route changes a tolerance unless a curator or an admin asks, and a new correction records its
  `from` and `to`. That correction renames no file.
- A change sets the tolerance that it names and no other, and is refused if its `from` is out of
  date.
- It quarantines a released file of the samples that it covers exactly when an older one that's
  still released disagrees with it.
- Any other file that it changes is of those samples, and goes from quarantine to release. A
  released file agrees with it, and none disagrees.

The compiler checks that a preview can't save. It's only tested that a preview lists what the change
would, that a valid request is accepted as it was sent, that a change releases every file that it
clears, the order of its `changes`, and that a crash leaves all of it or none.

**Downloads (6).** These things are proved:
- A labeled file, or any part of one, is only sent after a change has been saved that records the
  file, its name at that moment, and the account that the change was made for. That change checks
  that they may see the file.
- A recorded download counts as wrong exactly when its file isn't now released under that name. The
  list's filters keep just the ones that were asked for.

It's only tested that the download's file name has the name that was recorded, that the account is
the caller's, that an item shows that account's name and the right times, and that the pages
together have every item, on lists of up to 1,536. It's also only tested that a range has the right
bytes, that a `Range` alone gets the whole file, and that a range of a damaged file is refused.

**Suggestions (7).** Here the markers *support* a name if a released file of that sample
agrees and none disagrees, leaving out the swapped wells, shifted row or turned plate. So a file
that's only verified from within those can still be renamed or lose its label.

These things are proved of each suggestion that's listed or approved:
- Its changes include the file that was asked about, or a released file of its sample that disagrees
  with it.
- It's judged by the files as they're stored now.
- Each new name is the one in the well that the mistake says the sample came from. If that well has
  no labeled file, it's no name, or one that a shift left over and that the markers support.
- It lists every file that the mistake renames, and no other. Each change gives its file another
  name, or none. A file whose source well has no labeled file keeps a name that the markers support.
- It never trades a name that the markers support for one that they don't, and only calls a name
  confirmed if they support it. It has more confirmed names than contradicted ones.
- Those whose confirmed names outnumber their contradicted ones by the most are ranked first, and
  then those with the fewest changes. Ranking drops only repeats.
- It's `tied` exactly when another in the same reply has the same margin.
- Its `opposed` counts, once each, exactly the quarantined files on other plates that have the
  present name of a file that it renames, and agree with that file.

It's also proved that one file only rules a mistake out if its source well has another name, and the
markers support only its present one.

It's only tested that the right mistake is suggested at all, that a name is marked contradicted when
it should be, how ties are ordered, that the reply shows the ranked list as it is, and that a
suggestion's id changes when its changes do.

**Matches (11).** These things are proved:
- A file is a match exactly when it has a label, its name isn't that of the file that was asked
  about, their markers agree at its name's tolerance, and the caller may see it.
- `total` counts each match once. The list has the closest 20, or all if there are fewer, in order
  of their exact ratios, then of the most shared, and then of the oldest.
- Each has its stored file's name, plate and well, and the right counts of markers. Its status is
  worked out as any file's is.
- The lookup only refuses an id that's unknown or hidden from the caller.

The compiler checks that asking can't save anything, so it can't record a download. It's only tested
that the route sends the lookup's answer as it is.

**Admins (8).** These things are proved:
- A request to change an account's role or `disabled` is only carried out after a check, in the same
  change, that the caller is an admin who isn't disabled and that the account isn't theirs. The
  check refuses nobody else.
- No other route disables or enables an account, and none removes one. The only other that sets a
  role is the one that adds an account.

It's only tested that this always leaves an admin, even when two shut each other out at once, that
only a current admin adds an account, and that a restart restores nothing.

**Also checked.** Every rule on the data in src/state.stet is proved, and is checked again on each
write, which saves nothing if one fails. That a well has one labeled file is only checked on each
write. Every index, sum and type's limit in src/ is proved to hold, so that code only panics where
it says `panic`. The tests cover each route's roles, simulate races, crashes and disk faults, and
compare the server with a plain model. The scripts in test/ run the built server on full 1,536-well
plates and resume a download with curl, and the one in slow/ checks the 503 for a change of
tolerance that's too large.
