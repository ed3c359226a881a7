# fillref

`fillref` prints stretches of sequence from a huge FASTA reference that's kept in a slow folder, such
as a network share. It's meant for a Linux machine on which many jobs read the same reference.

The jobs share one sparse copy of the reference, in a cache folder on a local disk. Each job copies
only the blocks that it needs and that are still missing. It skips ahead when another job is copying
one of them, and takes over the blocks of a job that has died. There's no daemon to run.

Below, the *source* is the reference, which has to be uncompressed. Its *index* is a `.fai` file, as
`samtools faidx` writes it, and a *job* is one run of `fillref`.

## Running it

In this folder, build the program and put it on your PATH:

    stet release -o out/fillref
    export PATH="$PWD/out:$PATH"

Then, in an empty folder, make a tiny reference and ask for two regions of it:

    printf '>chr1 demo\nACGTACGT\nTTGGCCAA\nNN\n>chr2\nacgt\n' > ref.fa
    fillref index ref.fa -o ref.fa.fai    # or use the one from samtools faidx
    fillref get ref.fa --cache cache chr1:7-12 chr2

It prints them as FASTA records:

    >chr1:7-12
    GTTTGG
    >chr2
    acgt

A second job finds its letters in the copy already:

    fillref get ref.fa --cache cache chr1:1-4
    fillref report ref.fa --cache cache

That job's record has the letters `ACGT`, and the report shows the copying that it avoided:

    source                    43 bytes, in 1 block of 256K
    coverage                  100.0%, 43 bytes, in 1 block
    jobs answered             2
    copying avoided           43 bytes that other jobs had copied
    being copied              0 blocks
    left by dead jobs         0 blocks
    recovered from dead jobs  0 blocks

    sequence  letters  in the copy  coverage
    chr1           18           18    100.0%
    chr2            4            4    100.0%

A region is `NAME`, `NAME:FIRST` or `NAME:FIRST-LAST`. Positions count from 1 and include the last.

| Option of `get` | |
|-|-|
| `-c, --cache DIR` | The folder that the jobs share, on a local disk |
| `-r, --regions FILE` | More regions, one on each line. `-` is standard input |
| `--bed FILE` | Features from a BED file, as below. `-` is standard input |
| `--index FILE` | The index, if it isn't `SOURCE.fai`. It may be a pipe. `report` takes this too |
| `-o, --output FILE` | Save the answer as FILE, as below. `-` is standard output. `index` takes this too |
| `-w, --width N` | Letters in a line of output: 60 by default, or 0 for one line |
| `--block-size SIZE` | For a new copy: 256K by default, or any multiple of 4K up to 1G. The job that copies a block holds it in memory |
| `--wait TIME` | Give up if another job holds things up this long, such as `90s`. By default it waits |

In any command, an option can only be given once. Regions may repeat. `--bed` and `--regions` can't
both be standard input, or the same pipe, by any name.

A job exits with 1 for a bad region or BED line or an index that doesn't fit the source, 2 for a
bad command line, 3 for a file that can't be read or written, and 4 if it's worth trying again later.

A cache holds a copy of each source, which the symbolic links to that source share. When a source
changes, the next job starts a new copy. You can delete the cache's files at any time, and the folder
too unless jobs reach it by a link. For several users to share a cache, give them a group-writable
setgid folder and `umask 002`.

## Saving an answer

    fillref get ref.fa --cache cache chr1 -o chr1.fa

The file gets just the bytes that would have been printed. Unlike with `>`, it stays as it was, or
stays missing, until the answer is complete, even if the job fails or is killed. If several jobs save
to one file, it ends up with one job's whole answer. A killed job may leave a hidden temporary file
beside it.

A symbolic link is followed, and stays a link. A pipe, a terminal or a device such as `/dev/null` is
written to directly. Missing folders aren't made. An answer never replaces the source, or the index
that a `get` is using, by any name or link, and adding an answer to either with `>>` is refused too. If
the answer can't be saved, the job names the file, says why and exits with 3.

## BED files

This gets a transcript of two exons on the minus strand, with two letters upstream of it:

    printf 'chr1\t1\t12\ttx\t0\t-\t1\t12\t0\t2\t3,4\t0,7\n' > genes.bed
    fillref get ref.fa --cache cache --bed genes.bed --strand --split --upstream 2

It prints:

    >tx chr1:2-14(-)
    GGCCAAACG

A line's fields have tabs between them. They begin with a sequence's exact name, START and END, and
may go on with the feature's name. Positions count from 0, and END isn't included. Blank lines are
skipped, as are those that begin with `#`, or with `track` or `browser` and a space.

Each line gives one record, in order, after the regions. Its title has its lowest and highest
positions, flanks included and counted from 1, and then `(-)` if it's reversed.

| Option for BED lines | |
|-|-|
| `--strand` | If field 6 is `-`, print the reverse complement of the whole record. It may also be `+`, `.` or missing. IUPAC codes are complemented too, U becomes A, and case is kept |
| `--split` | Join the exons in fields 10 to 12, if the line has them, and leave the introns unfetched. Exons have to be in order, not empty and not overlapping, and reach from START to END |
| `--upstream N`, `--downstream N` | Add up to N neighboring letters before or after the feature as it's printed, stopping at the sequence's ends |

If a line breaks these rules, isn't inside a known sequence or would give no letters, nothing is
fetched or printed, and the message has the number of the first such line.

## Limits

**The source and the cache**
- A change to the source is only noticed by its size, inode, mtime or ctime. A write through `mmap` on
  tmpfs changes none of them, and an answer can then mix old and new blocks. Replacing the source by a
  rename is safe there too.
- Each hard link to a source gets its own copy, and making one counts as a change, so use symbolic
  links. The copies of sources that are gone stay in the cache until you delete them.
- A job exits with 3 if the source is missing, even for a moment, or if the cache is a link to a folder
  that has been deleted.
- A private source needs a private cache folder. A copy gets the umask's permissions and not the
  source's, so others who can enter the folder may be able to read it.
- If a job's sync fails, and it's killed before it removes the copy or can't remove it, the next job
  may mark blocks ready that aren't on the disk. If they're then lost, their checksums catch it, and
  the whole copy is replaced.
- A job with small scattered blocks syncs more often while other jobs are copying. That hasn't been
  timed on a disk with slow syncs.

**Indexes, BED files and the report**
- An old index passes the check, and gives wrong letters, if a sequence's ends and the line breaks
  around what you ask for are at the same offsets, but other records or uneven lines are hidden in
  between. Make a new index whenever the source changes.
- `index` doesn't wait for a program that's still writing the source, and it can take a final `;`
  comment for letters. The names in an index must be UTF-8.
- Lines end in LF or CR LF. A BED file with CR alone is read as one line, so a job can lose features
  and still exit with 0. A byte-order mark makes line 1 of a BED or FASTA file bad.
- `report` doesn't check the index against the source's bytes, or notice damaged blocks.

**Output**
- `--output` with the name of a descriptor, such as `/dev/stdout` or `/dev/fd/3`, or with a link to
  one, gives no more protection than `>`. The file behind it can be left with a part of an answer.
- Messages and reports go wherever they're redirected, even onto the source or its index.
- `--output` won't follow a link that is inside the cache folder and leads out of it, since anyone who
  shares the cache could plant one. The only devices that it writes to are terminals, `/dev/null`,
  `/dev/zero`, `/dev/full`, `/dev/random` and `/dev/urandom`. The limits in package.stet enforce both.

## What's proved and what's tested

You can rely on a `get` that succeeds to print a record for each region and feature, in order, with
just the letters that the index points to in the local copy. That's proved. So is the rule that a block
is only marked ready once it has been copied from an unchanged source and synced to the disk. It's only
tested that many jobs together keep the copy the same as the source, and that a saved answer is whole.
The known exceptions are under "Limits".

### Proved

The proofs are about what one job does, whatever the system answers. They assume that the kernel's
locks, syncs and timestamps keep their promises. They don't show that a good request gets an answer,
which is only tested.

- A `get` that succeeds prints a record for each region and then each feature that it read, in order,
  and nothing else. Each has just the letters at its positions, or their reverse complement, wrapped
  at the chosen width, however long it is. This supposes that the copy's bytes don't change meanwhile.
- A region that's accepted has the sequence and the positions that its title spells out.
  `NAME:FIRST-LAST` in plain digits, unless that's itself a name, is accepted just when the sequence
  has those positions.
- A BED line that isn't skipped is accepted just when it keeps the rules above. Its record has the
  title, strand, exons and flanks that the line and the options spell out. It's never empty, and has
  no position twice. A job only opens the cache once every region and line is accepted.
- A `get` that succeeds makes the same bytes with `--output` as without. `get` and `index` save only to
  the file that was named, or to where the system says that name leads, after seeing that it isn't the
  source. A `get` saves or prints only after seeing that its output is neither the source nor its
  index file.
- A job takes letters only from ready blocks, after syncing the copy and comparing them with their
  checksums. It prints nothing until it has all of its blocks, and fetches nothing after that.
- A block is marked ready only after that part of the source was written to it, the source was found
  unchanged, and a sync to the disk succeeded.
- A job finds the source unchanged only if, opened afresh, it has the size, inode, mtime and ctime
  that the job began with. It uses only a copy that's labeled with those. It begins a new copy only
  after pausing, and then finding the source unchanged.
- A `get` that starts over reads its index again only if it has seen that it's a regular file.
- Given the stretches of the source that it needs, a job goes after the blocks that hold them, and no
  others. It fetches a block only after locking it and finding that it isn't ready, and unlocks it
  only after marking it ready.
- A job has no block locked while it waits for other jobs, or when it goes on to print. One that fails
  keeps its locks until it closes the copy. A job that has locked the cache folder, to make a copy,
  waits for neither a block nor the source.
- The copy's file holds a header, the report's counts, and each block with its checksum and its ready
  mark. At any size, these all fit in the file and no two overlap. Writing a block, a mark or the
  counts touches nothing else, and a block is read from where it was written. Each block has an
  exclusive lock of its own.

### Checked on every run of `get`

- Each block of an answer matches its checksum before the printing begins, and each 4K page of it is
  checked again whenever it's read. A job reads only blocks that it has checked.
- For each sequence that's asked for, the header, the first 1,024 letters and the end are where the
  index says. So is every line break in a region or a piece of a feature, and the nearest one on each
  side of it.

### Only tested

The tests use real processes, kills, pipes and devices, and a chromosome of 240 million letters. On a
simulated machine they also cut the power and fail the disk, and they change the source, delete the
cache or run a second job at each of a job's file operations in turn. Nothing has been tried on a
network file system, with a second user or with a real power cut.

- The copy's bytes are the source's, the locks keep jobs apart, no block is copied twice, and the
  blocks of a job that dies or fails are recovered.
- An output file gets the whole answer or stays as it was, and a job that can't save it says why. An
  ordinary link isn't mistaken for a descriptor's name, wherever the job's streams are redirected.
- A change to the source shows in its size, inode or times, and a job pauses for long enough to be sure
  of that. No copy is begun while the source is open for writing. Linux only tells this for a file on
  a local disk, to its owner or root, so for any other source the job relies on a longer pause.
- `get` refuses an index that doesn't fit the source, and accepts one that does. A job that starts
  over keeps a piped index, and reads an index file afresh.
- The command line, the index and a file of regions are read correctly. A repeated option is refused,
  and so is one pipe for both `--bed` and `--regions`. A BED file is split into numbered lines, the
  right ones are skipped, and the first bad one is named.
- A `get` works out which stretches of the source it needs, and so leaves introns alone.
- Damage during a `get` is noticed, and a copy is thrown away if it's damaged or its sync fails.
- A new copy's header fits in its page and reads back, and a job that was held up leaves a newer
  version's copy alone.
- A job keeps to `--wait`. It holds few locks while other jobs are copying, and checks a large block in
  little memory, so that jobs don't slow each other down.
- `report` and `index` print the right text. The compiler checks that they open no file to write it,
  other than the index's `--output`.

## Working on it

A change has to keep the rules in NOTES.md, and pass both of these:

    stet prove --thorough
    stet test --thorough --scripts

To follow a `get`, begin at `run` in src/lookup.stet. It reads what it's given (inputs.stet), opens the
copy (cache.stet), fetches its blocks (fill.stet), checks the index (index_check.stet), and then prints
or saves (delivery.stet).

A module's tests are beside it, and those in src/scenarios/ run the whole program on a simulated
machine. The scripts in test/ run the built program. slow/crowd.py, which is run by hand, times 64 jobs
with blocks of 4K to 1G.
