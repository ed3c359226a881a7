# Reviews
Each review is of the commit that it names. These have been fixed since: the first review's bugs 1 and
2, apart from descriptors (see README.md's "Limits"), the second's bug 1, repeated options, and an
output that replaces the index.

## 2027-01-07, at d588987

**Tried, and found right.** About 2,000 generated FASTA files (odd names, CR LF, blank lines, lines
of one letter to a whole sequence) with regions and BED lines, against a separate model, also with
an old index. About 31,000 real jobs, eight at a time, while jobs were killed, the source was
rewritten and the cache was damaged or deleted: no wrong letter, and no part of an answer in an
ordinary output file. 150 jobs saving to one file. Outputs that are links, pipes, terminals or
oddly named, or whose folder is replaced during the job. A million sequences, 300,000 exons, 240
million letters on one line, and 24 jobs filling one copy, each in seconds.
**Not tried:** a network file system, a second user, or a real power cut.

### Bugs
`ref.fa` is README.md's example, and `big.fa` has a `chr1` of 240 million letters.

1. **`--output` can leave a part of an answer, or the old contents and the new, in a regular file.**
   It happens when FILE is a link to a file that's also the job's standard output or error.

       echo old > out.fa; ln -s out.fa link.fa
       fillref get ref.fa -c cache chr2 -o link.fa >> out.fa    # or 2>> out.fa, or with `index`

   - *Right:* `out.fa` has just `>chr2` and `acgt`, as it does with `-o out.fa >> out.fa`. A link is
     followed, and the file has what it had before or a whole answer (NOTES.md, rules 7 and 8).
   - *Seen:* exit 0, and `out.fa` has `old`, `>chr2` and `acgt`. With `big.fa` and `chr1`, a kill
     left `old` and 2 MB of the answer, and a failed write (`ulimit -f 1000`) left 1,024,000 bytes.
   - *Also* when the file is named by its descriptor. Killing `get big.fa -c cache chr1 -o /dev/fd/3
     3> out.fa` left the first 1 MB in `out.fa`, and `-o /dev/stdout > out.fa` left 24 MB. If the file
     behind `/dev/fd/3` isn't empty, it's refused with "access is denied", and not replaced.

2. **A job whose index comes from a pipe can't start over, and blames the request or hangs.**

       fillref get ref.fa -c cache chr2
       printf X | dd of="$(ls cache/*.sparse)" bs=1 seek=16400 conv=notrunc
       fillref index ref.fa | fillref get ref.fa -c cache chr2 --index /dev/stdin

   - *Right:* `>chr2` and `acgt`. A job that finds the copy damaged or removed starts over (NOTES.md).
     It does with `--index ref.fa.fai`, and the piped index works when the cache is sound.
   - *Seen:* "this job starts over", and then "region chr2: the index has no sequence of this name"
     and exit 1, which tells a pipeline that a good request is bad. The same with
     `--index <(zcat ref.fa.fai.gz)`, and when the cache is deleted or the source touched during the
     job. With a named pipe it hangs, even with `--wait 1s`.

3. **`report` gives an old index's sequences as if they were the source's.** Keep `ref.fa.fai`, and:

       printf '>chr1\nAC\n>chr9\nACGTACGTACGTACGTACGTACGTACGTACGT\n' > ref.fa
       fillref get ref.fa -c cache chr2     # exit 1, as it should
       fillref report ref.fa -c cache

   - *Right:* exit 1, for "an index that doesn't fit the source" (README.md), which is "checked
     against the source's bytes" (NOTES.md). The whole source is in the copy here.
   - *Seen:* exit 0, with 18 letters of `chr1` and 4 of `chr2` "in the copy", both at 100.0%. The
     source has 2 letters of `chr1`, and no `chr2`.

4. **A link into a missing folder is refused for the wrong reason.** This one is minor.

       ln -s nowhere/x.fa lost.fa; fillref get ref.fa -c cache chr2 -o lost.fa

   - *Right:* exit 3 with "no such file or folder", as for `-o nowhere/x.fa`. The job has to say why.
   - *Seen:* exit 3 with "access is denied", after a line that advises removing the link.

### For the owner to decide
- **A repeated `--bed` or `--regions` drops the earlier file without a word.** `--bed a.bed --bed
  b.bed` prints only b.bed's features, and exits with 0.
- **A BED file whose lines end in CR alone is one line.** `chr1⇥0⇥4⇥A␍chr1⇥4⇥8⇥B␍` gives one record
  and exit 0. If the file begins with a comment, the answer is empty, also with exit 0.
- **The refused outputs** (NOTES.md's open question) can meet an ordinary user: `--cache . -o
  results/out.fa` exits with 3 if `results` is a link to a folder elsewhere. The message advises
  editing package.stet. README.md's list of devices isn't exact, since `/dev/urandom` is written to.
- **`index` doesn't wait for a writer, as `get` does.** On a half-written source that's still open, it
  saves an index of that half and exits with 0. Once the source was whole, `get` refused the cut
  sequence and didn't know the later one, so it gave no wrong letter.
- **The four accepted limits are as README.md says.** An old index gave another sequence's letters
  when a hidden header was as long as a line. A write through `mmap` on tmpfs gave old and new letters
  in one answer, though not on ext4. A 0600 source got a 0644 copy. After a failed sync and a kill,
  the next job carried on in the same copy.

### What's called proved
In a scratch copy, each of these slips left every claim proved, so README.md now calls those parts
only tested: saving the part of an answer made before a read of the copy failed, saving half of each
batch, leaving a copy in place after its sync failed, asking whether the wrong file has a writer, and
an index check that refuses good requests. README.md also called every save to anything but a device
all-or-nothing, which bug 1 disproves.

## 2027-01-08, at da559d6

The code is the same as in the review above, so its four bugs stand. This one looked elsewhere.

**Tried, with no wrong letter and no part of an answer saved.** A real `get -o` under strace, with
each of its 290 file-related system calls failed in turn with five errors. The same job stopped at
each call while the source was rewritten, replaced, removed or linked elsewhere, the cache was
deleted, moved or cut short, or the temporary file was removed. A sequence of 4.4 billion letters,
with blocks of 4K, 12K and 1G. Pipes, a source and a sync that stall for 70 s. Standard streams that
are closed, full, half read, non-blocking or sockets. Odd paths and option values, low limits on
memory and open files, and links and pipes planted in the cache.
**Not tried:** a network file system, a second user, or a real power cut.

### Bugs
`ref.fa` is README.md's example.

1. **With small blocks, jobs that run at once take minutes where seconds would do.** Here 64 jobs
   each ask for 2,000 scattered letters of a 1.1 GB source, on four cores:

       { echo '>c'; yes ACGTACGTAC | head -n 100000000; } > g.fa; fillref index g.fa -o g.fa.fai
       for j in $(seq 64); do seq $((j * 7500)) 500000 999999999 | sed 's/.*/c:&-&/' > $j.txt; done
       seq 64 | xargs -P 64 -I{} fillref get g.fa -c cache --block-size 4K -r {}.txt -o {}.out

   - *Right:* about the 6 s that the same jobs take one after another. Many jobs filling one copy is
     what the program is for, 4K is an allowed size, and these jobs have hardly a block in common.
   - *Seen:* **804 s**, with all four cores busy in the kernel. The answers were the same. A `report`
     begun meanwhile hadn't finished after a minute. Each of these runs began with an empty cache:

     | Block size | 1 job at a time | 8 | 16 | 32 | 64 |
     |-|-|-|-|-|-|
     | 4K | 6 s | 8 s | 30 s | 169 s | 804 s |
     | 8K | 8 s | | | | 149 s |
     | 16K | 4 s | | | | 27 s |
     | 64K | | | | | 3 s |
     | 256K, the default | | | | | 4 s |

2. **Jobs that reach one source by hard links share nothing.** A pipeline may link its inputs into
   each job's folder in this way.

       mkdir a b; ln ref.fa ref.fa.fai a; ln ref.fa ref.fa.fai b
       fillref get a/ref.fa -c cache chr2; fillref get b/ref.fa -c cache chr2
       fillref report b/ref.fa -c cache

   - *Right:* one copy, 2 jobs answered and 43 bytes of copying avoided, as with a symbolic link. It's
     one file, with one size, inode, mtime and ctime. "A cache holds one copy of each source"
     (README.md), and "ready blocks aren't fetched again" (SPEC.md).
   - *Seen:* two copies, 1 job answered and 0 bytes avoided, and `report ref.fa` says that there's no
     copy. Three jobs that asked for the same 100 million letters of `g.fa` copied 106 MB each.

3. **A save that meets a disk error can break two of its lesser rules.** This one is minor, and was
   seen only with injected errors.

       strace -o /dev/null -e inject=fchmod:error=EIO fillref index ref.fa -o ref.fa.fai
       strace -o /dev/null -e inject=fstatfs:error=EIO:when=2 fillref index ref.fa -o ref.fa.fai

   - *Right:* a file that's replaced keeps its permissions (NOTES.md), or else the job exits with 3.
     "Only a killed job may leave a temporary file behind" (TICKET.md).
   - *Seen:* the first warns but exits with 0, and the 0644 index is now 0600, so only its owner may
     read it. The second exits with 3, says "access is denied", and leaves an empty
     `.ref.fa.fai.….saving~` until the next save.

### For the owner to decide
- **Making a hard link to the source counts as changing it,** since that moves its ctime. Twelve jobs
  began half a second apart, and each linked `g.fa` into its own folder and asked for all of it. Six
  exited with 4 and "the source is still being written", though nothing wrote to it.
- **The copy of a source whose path is gone stays in the cache.** No later job removes it and no
  report shows it. With bug 2, those twelve jobs left 7.1 GB of copies of one 1.1 GB source.
- **`--output` replaces the job's own index.** `get ref.fa -c cache chr2 -o ref.fa.fai` exits with 0,
  and every later job exits with 1 until the index is made again. Only the source is protected.
- **Some ways of replacing the source end a job with 3, and it doesn't start over.** That's so if the
  source's name is missing for a tenth of a second. It's also so if a read fails with ESTALE
  (injected here), as NFS reports a file that another machine has replaced.
- **`report` doesn't notice damaged blocks or counts.** With its only block damaged, a copy still had
  100.0% coverage. One damaged byte of the counts gave 377,957,122,049 jobs answered, with exit 0.
- **A cache that's named by a link isn't made again.** If the folder behind the link is deleted, as
  README.md allows, jobs exit with 3 until someone makes it.
- **One name that isn't UTF-8 makes a whole index unusable,** even for its other sequences. The
  message is "expected a name and four numbers", which the line has.
- **`index` takes an old-style `;` comment for letters** if it fits as a last line. `>a`, `ACGT` and
  `;hi` give the sequence `ACGT;hi`, with exit 0.
- **A BED file takes about 400 bytes of memory for each line.** Five million lines took 2 GB and 12 s.
