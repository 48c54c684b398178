# Catching swapped sample files

An HTTP store for a lab's sequencing files. Each upload comes with a sample name, a well on a plate
and a few genetic markers. If the markers disagree with that sample's other files, the upload is
quarantined. The service then tests whether a pair swap, a shifted row or a rotated plate explains
it, a curator approves the new labels, and everyone who downloaded a wrong label is listed.

SPEC.md is the brief, and NOTES.md has the rules and the choices that were made.

## Running it

    stet build
    ADMIN_NAME=root ADMIN_PASSWORD='a long password' tmp/main

It listens on `HOST` and `PORT` (127.0.0.1:8080), and keeps everything in the folder `DATA` (data).
The two `ADMIN_` settings make the first account. In another terminal, catch a swap:

    U=127.0.0.1:8080
    field() { grep -o "\"$1\":\"[^\"]*" | head -1 | cut -d'"' -f4; }
    TOKEN=$(curl -s $U/login --json '{"name":"root","password":"a long password"}' | field token)
    api() { curl -s -H "Authorization: Bearer $TOKEN" "$@"; echo; }

    api $U/plates --json '{"name":"P1","rows":8,"columns":12}'
    api $U/plates --json '{"name":"P2","rows":8,"columns":12}'
    COL=m1:AA,m2:CC,m3:GG,m4:TT,m5:AG,m6:CT,m7:AA,m8:GG,m9:-
    LER=m1:GG,m2:CC,m3:AA,m4:TT,m5:AG,m6:TT,m7:CC,m8:GG,m9:AA
    echo reads > /tmp/reads.fastq
    upload() { api -X POST -T /tmp/reads.fastq "$U/files?plate=$1&well=$2&sample=$3&markers=$4"; }
    upload P1 A1 Col-0 $COL
    upload P1 A2 Ler-1 $LER
    upload P2 A1 Col-0 $LER                        # quarantined
    FILE=$(upload P2 A2 Ler-1 $COL | field id)     # quarantined
    api $U/files/$FILE/content                     # a download under the wrong label

    SUGGESTION=$(api $U/files/$FILE/suggestions | field id)
    api -X POST $U/files/$FILE/suggestions/$SUGGESTION/approve
    api $U/wrong-downloads

## The API

The roles are researcher, technician, curator and admin, and each includes the ones before it.

| Route | Who | What it does |
|-|-|-|
| `POST /login` | anyone | Takes `name` and `password`, and gives a bearer `token` |
| `POST /logout`, `PUT /me/password` | researcher | The second takes `old_password` and `new_password` |
| `GET /plates` | researcher | Lists the plates |
| `GET /files`, `GET /files/:id` | researcher | Describes files. Filter by `plate`, `sample` or `status` |
| `GET /files/:id/content` | researcher | Downloads a file, named for its sample, and records that |
| `GET /me/wrong-downloads` | researcher | What the caller downloaded under a wrong label |
| `POST /plates` | technician | Takes `name`, `rows` (up to 32) and `columns` (up to 48) |
| `POST /files?plate&well&sample&markers` | technician | The body is the file, of up to 256 GiB |
| `GET /files/:id/suggestions` | technician | The mistakes that explain a quarantined file, best first |
| `GET /corrections`, `GET /corrections/:id` | technician | Who changed which labels, and why |
| `POST /files/:id/suggestions/:suggestion/approve` | curator | Applies one, or gives 409 if it has changed |
| `POST /corrections` | curator | Relabels by hand. Takes `reason`, and `changes` of `file`, `from` and `to` |
| `GET /wrong-downloads` | curator | Everyone's. Filter by `correction` |
| `GET /users`, `POST /users` | admin | The second takes `name`, `password` and `role` |
| `PUT /users/:id` | admin | Takes `role` and `disabled` |

Lists of `items` come in pages. Set `limit`, and pass `next` back as `from` until it's null. A write
can be retried safely with an `Idempotency-Key` header. `GET /healthz` says that the server is up.

**Markers** are up to 128 pairs such as `m1:AG,m2:120/124,m3:-`. An allele is a base or a number,
and their order doesn't matter. `-`, `.`, `?`, `N` or nothing means unread.

**A file's status** is `verified` if another released file of its sample agrees with it, and
`unverified` if none shares 8 read markers with it. Those two are *released*, and are all that a
researcher sees. The others are `quarantined`, and `unlabeled` after a correction to `"to": null`.

**A suggestion** marks each new name as `confirmed` by the markers, `contradicted` or `undecided`.
Finish uploading a plate before approving one, since a file loses its label if the well that it came
from has no file yet.

## How far it's checked

Proved, taking the library's store on trust:
- A comparison counts exactly the markers that both profiles have read. It decides nothing with
  fewer than 8, and otherwise disagrees exactly when one differs. Turning marker text into profiles,
  which hold 64-bit hashes of it, is only tested.
- The label that's worked out for a file is a quarantine exactly when another released file of that
  sample disagrees with it. A released file is verified exactly when another agrees.
- No route changes which stored bytes a file has, its markers or its well. None removes a file, a
  correction or the record of a download, and none changes a label unless a curator asks.
- Looking up a file by its id gives a researcher only a released one. Lists are only tested.
- A mistake that's accepted as an explanation confirms at least one name, and never trades a name
  that the markers support for one that they don't. The evidence is the files that the mistake
  doesn't involve. Gathering those, finding the right mistake and ranking are only tested.

Checked on every write, which saves nothing if it fails:
- No two released files of one sample disagree.
- A correction changes all of its labels, and no label changes without one.

Only tested, with simulated races, crashes and disk faults: that a download is recorded before it's
sent, that the list of wrong downloads is complete, and that the bytes come back as they were sent.
Each route's roles are tested too, and test/run.stet runs the built server on a full 1,536-well
plate.
