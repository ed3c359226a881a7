# fillref

Many jobs, one huge FASTA reference in a slow folder. `fillref` gives each job the stretches that it
asks for out of a sparse local copy, which the jobs fill together. A job locks and copies the blocks
that are missing, skips those that another job is copying, and takes over those of a job that died.
There's no daemon and nothing to set up. It runs on Linux.

## Running it

Build it with `stet release -o out/fillref`, and put `out/` on your PATH. Then:

    printf '>chr1 demo\nACGTACGT\nTTGGCCAA\nNN\n>chr2\nacgt\n' > ref.fa
    fillref index ref.fa > ref.fa.fai    # or use the one from samtools faidx
    fillref get ref.fa --cache cache chr1:7-12 chr2
    fillref get ref.fa --cache cache chr1:1-4
    fillref report ref.fa --cache cache

`get` prints FASTA records, here `GTTTGG`, `acgt` and `ACGT`. The report is:

    source                    43 bytes, in 1 block of 256K
    coverage                  100.0%, 43 bytes, in 1 block
    jobs answered             2
    copying avoided           43 bytes that other jobs had copied
    being copied              0 blocks
    left by dead jobs         0 blocks
    recovered from dead jobs  0 blocks

    sequence  letters  in the copy  coverage
    chr1           18           18    100.0%
    chr2            4            4    100.0%

A region is `NAME`, `NAME:FIRST` or `NAME:FIRST-LAST`. Positions count from 1 and include the last.

| Option of `get` | |
|-|-|
| `-c, --cache DIR` | The folder that the jobs share, on a local disk |
| `-r, --regions FILE` | More regions, one on each line. `-` is standard input |
| `--index FILE` | The index, if it isn't `SOURCE.fai`. `report` takes this too |
| `-w, --width N` | Letters in a line of output: 60 by default, or 0 for one line |
| `--block-size SIZE` | For a new copy: 256K by default, or any multiple of 4K up to 1G |
| `--wait TIME` | Give up if another job holds things up this long, such as `90s`. By default it waits |

It exits with 1 for a bad region or an index that doesn't fit the source, 2 for a bad command line,
3 for a file that can't be read or written, and 4 if it's worth trying again later.

A cache holds one copy of each source, and any of its files can be deleted at any time. When a source
changes, the next job starts a new copy. For several users to share a cache, give them a
group-writable setgid folder and `umask 002`.

## How sure it is

**Proved**
- Taking letters out of a region's bytes drops the line breaks and nothing else, gives as many as
  were asked for, and refuses the bytes only if they aren't laid out as the index says. Wrapping
  them for output adds only line breaks.
- The blocks chosen for some stretches of the file hold all of their bytes, and each holds at least
  one.
- A block is marked ready only after the bytes read from that part of the source were written to
  it, the source was checked for a change, and a sync succeeded.
- A job fetches only blocks that it locked and then found not to be ready, and it unlocks a block
  that it has fetched only after marking it.
- A job opens only a copy that's stamped with its own version of the source. It prints nothing until
  it has gathered its blocks, and fetches nothing after that.

**Checked on every run**
- Each block of an answer matches its checksum.
- Each sequence's header, first lines and end, and every line break in a region, are where the index
  says.

**Only tested**
- The whole path from a command to its output, including reading the index and the regions, and
  where things are in the copy's file.
- That the locks keep jobs apart, so that no block is copied twice, and that a dead job's blocks are
  recovered. This uses real processes, and simulated kills, power cuts and failing disks.
- Noticing that the source has changed, with a change at each of a job's file operations in turn.
  It hasn't been tried on a network file system.
- The report and the index command.
