# fillref

Many jobs, one huge FASTA reference in a slow folder. `fillref` gives each job the stretches that it
asks for out of a sparse local copy, which the jobs fill together. A job locks and copies the blocks
that are missing, skips those that another job is copying, and takes over those of a job that died.
There's no daemon and nothing to set up. It runs on Linux.

## Running it

Build it with `stet release -o out/fillref`, and put `out/` on your PATH. Then:

    printf '>chr1 demo\nACGTACGT\nTTGGCCAA\nNN\n>chr2\nacgt\n' > ref.fa
    fillref index ref.fa -o ref.fa.fai    # or use the one from samtools faidx
    fillref get ref.fa --cache cache chr1:7-12 chr2
    fillref get ref.fa --cache cache chr1:1-4
    fillref report ref.fa --cache cache

`get` prints FASTA records, here `GTTTGG`, `acgt` and `ACGT`. The report is:

    source                    43 bytes, in 1 block of 256K
    coverage                  100.0%, 43 bytes, in 1 block
    jobs answered             2
    copying avoided           43 bytes that other jobs had copied
    being copied              0 blocks
    left by dead jobs         0 blocks
    recovered from dead jobs  0 blocks

    sequence  letters  in the copy  coverage
    chr1           18           18    100.0%
    chr2            4            4    100.0%

A region is `NAME`, `NAME:FIRST` or `NAME:FIRST-LAST`. Positions count from 1 and include the last.

| Option of `get` | |
|-|-|
| `-c, --cache DIR` | The folder that the jobs share, on a local disk |
| `-r, --regions FILE` | More regions, one on each line. `-` is standard input |
| `--bed FILE` | Features from a BED file, as below. `-` is standard input, unless `--regions` has that |
| `--index FILE` | The index, if it isn't `SOURCE.fai`. `report` takes this too |
| `-o, --output FILE` | Save the answer as FILE, as below. `-` is standard output. `index` takes this too |
| `-w, --width N` | Letters in a line of output: 60 by default, or 0 for one line |
| `--block-size SIZE` | For a new copy: 256K by default, or any multiple of 4K up to 1G |
| `--wait TIME` | Give up if another job holds things up this long, such as `90s`. By default it waits |

It exits with 1 for a bad region or BED line or an index that doesn't fit the source, 2 for a bad
command line, 3 for a file that can't be read or written, and 4 if it's worth trying again later.

A cache holds one copy of each source, and it or any of its files can be deleted at any time. When a
source changes, the next job starts a new copy. For several users to share a cache, give them a
group-writable setgid folder and `umask 002`.

## Saving an answer

    fillref get ref.fa --cache cache chr1 -o chr1.fa

The file gets just the bytes that would have been printed. Unlike with `>`, it stays as it was, or
stays missing, until the answer is complete, even if the job fails or is killed. If several jobs save
to one file, it ends up with one job's whole answer. A killed job may leave a hidden temporary file
beside it.

A symbolic link is followed, and stays a link. A pipe, a terminal or a device such as `/dev/null` is
written to directly. Missing folders aren't made, and the source is never replaced. If the answer
can't be saved, the job names the file, says why and exits with 3.

## BED files

This gets a transcript of two exons on the minus strand, with two letters upstream of it:

    printf 'chr1\t1\t12\ttx\t0\t-\t1\t12\t0\t2\t3,4\t0,7\n' > genes.bed
    fillref get ref.fa --cache cache --bed genes.bed --strand --split --upstream 2

It prints:

    >tx chr1:2-14(-)
    GGCCAAACG

A line's fields have tabs between them. They begin with a sequence's exact name, START and END, and
may go on with the feature's name. Positions count from 0, and END isn't included. Blank lines are
skipped, as are those that begin with `#`, or with `track` or `browser` and a space.

Each line gives one record, in order, after the regions. Its title has its lowest and highest
positions, flanks included and counted from 1, and then `(-)` if it's reversed.

| Option for BED lines | |
|-|-|
| `--strand` | If field 6 is `-`, print the reverse complement of the whole record. It may also be `+`, `.` or missing. IUPAC codes are complemented too, U becomes A, and case is kept |
| `--split` | Join the exons in fields 10 to 12, if the line has them, and leave the introns unfetched. Exons have to be in order, not empty and not overlapping, and reach from START to END |
| `--upstream N`, `--downstream N` | Add up to N neighboring letters before or after the feature as it's printed, stopping at the sequence's ends |

If a line breaks these rules, isn't inside a known sequence or would give no letters, nothing is
fetched or printed, and the message has the number of the first such line.

## Limits

- **A kill after a failed sync.** If a job's sync fails, and it's killed before it removes the copy
  or can't remove it, the next job may mark blocks ready that aren't on the disk. If they're then
  lost, their checksums catch it, and the whole copy is replaced.
- **An old index that stays in step.** An old index passes the check, and gives wrong letters, if a
  sequence's ends and the line breaks around what you ask for are at the same offsets, but other
  records or uneven lines are hidden in between. Make a new index whenever the source changes.
- **Changes that the file system doesn't report.** A change is only noticed by the source's size,
  inode, mtime or ctime. A write through `mmap` on tmpfs changes none of them, and an answer can
  then mix old and new blocks. Replacing the source by a rename is safe there too.
- **A private source needs a private cache folder.** A copy gets the umask's permissions and not the
  source's, so others who can enter the cache folder may be able to read it.
- **Outputs that are refused.** The limits in package.stet keep `--output` from following a link that
  is inside the cache folder and leads out of it, since anyone who shares the cache could plant one.
  The only devices that it writes to are terminals, `/dev/null`, `/dev/zero` and `/dev/full`.

## How sure it is

The proofs are about what one job does, whatever the system answers. That the kernel's locks, syncs
and timestamps keep their promises is assumed.

**Proved**
- *Regions.* A region that's accepted has the sequence and the positions that its title spells out.
  `NAME:FIRST-LAST` in plain digits, unless that's itself a name, is accepted just when the sequence
  has those positions.
- *BED lines.* A line that isn't skipped is accepted just when it keeps the rules above. Its record
  has the title, strand, exons and flanks that the line and the options spell out. It's never empty,
  and has no position twice. A job only opens the cache once every region and line is accepted.
- *Output.* A `get` that succeeds prints a record for each region and then each feature asked for, in
  order, and nothing else. Each has the letter that the index puts at each position of its pieces,
  once and in order, or the reverse complement of all those. It's wrapped at the chosen width,
  straight across joins, however long it is. This is in terms of the bytes read from the copy, and
  supposes that they don't change meanwhile. Printing only refuses a record whose bytes aren't laid
  out as the index says.
- *Saving.* `get` makes those same bytes with `--output`, and only tells the save that they're
  complete once it has made them all. `get` and `index` save only to the file that was named, after
  seeing that it isn't the source. Unless they saw that it's a device, they write it only by the
  standard library's all-or-nothing save.
- *The copy's file.* For every size of source and of block, the header's page, the tally, and all
  the states, checksums and blocks are inside the file, and no two overlap. Writing a state, a block,
  its checksum or the tally touches nothing else, and each byte of a block is read from where it's
  written. A block's lock is exclusive, and is on its own state.
- *Fetching.* To fill some stretches of the file, a job goes after the blocks that hold their bytes,
  and no others. It claims and fetches only blocks that it locked and then found not to be ready,
  and it never fetches a batch again without claiming its blocks again. It unlocks a block that it
  has fetched only after marking it.
- *Marking.* A block is marked ready only after the bytes read from that part of the source were
  written to it, the source was confirmed, and a sync succeeded.
- *Reading.* A job takes letters only from blocks that it found or marked ready, then synced, and
  then compared with their checksums. It prints nothing until it has gathered its blocks, and fetches
  nothing after that.
- *Versions.* Confirming the source opens its path afresh, and succeeds only if that file has the
  size, inode, mtime and ctime that the job began with. A job uses only a copy that's stamped with
  those. It begins one only after it has paused, and then seen no writer and confirmed the source.
- *Waiting.* A job holds no block while it waits for other jobs' blocks or for the tally, or when it
  has gathered its own and goes on to print. One that fails keeps its blocks until it closes the
  copy. If its sync failed it goes on to discard the copy, which takes no lock. The folder's holder
  never asks for a block, and never pauses for a source, opens one or fetches from one.

**Checked on every run**
- Each block of an answer matches its checksum before the printing begins, and each page of it has
  the same checksum whenever it's read again.
- A job has gathered each block that it reads.
- Each sequence's header, first 1,024 letters and end are where the index says. So is every line
  break in a region or a piece of a feature, and the nearest one on each side of it.

**Only tested**
- That those steps add up across jobs: the copy's bytes are the source's, the locks keep jobs apart,
  no block is copied twice, and a dead or failed job's blocks are recovered. This uses real
  processes, and simulated kills, power cuts and failing disks. The known exceptions are under
  "Limits".
- Reading the command line and the index, and the check of the index against the source.
- Splitting a BED file into numbered lines, which of them are skipped, and what's said of the first
  bad one.
- Which stretches of the file a `get` asks to have filled, and so that introns are left alone.
- Making a new copy, reading its header back, and that the header fits in its page. That a job which
  was held up leaves a newer version's copy alone.
- That a page which is damaged during a job is noticed, and that `--wait` is kept.
- That a change to the source shows in its stamp, and how long a job pauses to be sure of that. The
  source is changed, and the cache deleted, at each of a job's file operations in turn. It hasn't
  been tried on a network file system.
- That the save puts just those bytes in the file, whole or not at all, and what's said if it can't.
  This uses real kills, pipes and devices, a chromosome of 240 million letters, and a
  simulated kill, power cut, failing disk or second job at each of a job's file operations.
- What the report and the index command print. The compiler checks that they write to no file, other
  than the index's `--output`.
