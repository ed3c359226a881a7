# Notes

## Open questions
- Should a BED file whose lines end in CR alone be refused? It's read as one line, so a job can exit
  with 0 having printed only the first feature. Rule 9 is taken to count lines that end in LF or CR LF.

## Rules that must always hold
The owner has accepted the exceptions that README.md lists under "Limits".

1. A record has exactly the source's letters for its pieces, across line breaks and block edges,
   joined and reversed as asked, however long it is.
2. A block is marked ready only after its contents are safely on the disk.
3. A block that's ready is never fetched again for that copy, and two jobs never fetch the same
   block at once.
4. If the source changes, no answer mixes old and new blocks.
5. A job that dies never leaves the others stuck, and one whose source is slow only holds up the
   blocks that it has claimed.
6. My job fetches only the blocks of its pieces and flanks, and those that the index check needs.
   Introns are otherwise left alone.
7. My output file has what it had before, or a whole answer, and never a part of one, unless I
   named a descriptor. That's so even if the job fails or is killed, or other jobs save to the same
   file.
8. A saved answer is byte for byte the one that would have been printed.
9. A job that exits with 0 has answered everything that I asked for.
10. A job never changes its source, and a `get` never changes its index.
11. At any block size, up to 64 jobs at once take at most about twice as long as one after another.

## Other rules
- If any region is bad, nothing is printed. One that goes past its sequence's end is refused.
- A region that is both a sequence's name and a part of another sequence is refused as ambiguous.
- A BED line of only spaces and tabs is blank. No other line or field is trimmed, and a feature's
  name is printed byte for byte, even if it isn't UTF-8.
- With `--strand`, a field 6 that's there but empty is bad. With `--split`, so is a count of 0.
- A flank is written in plain digits, and may be of any size. Even one of 0 needs `--bed`.
- A bad region is reported before a bad BED line.
- The index is the `.fai` file of an uncompressed FASTA file, as `samtools faidx` writes it. It's
  checked against the source's bytes, and may be older than the source.
- To check the index, a job also needs the blocks at the start and the end of each sequence, and
  those with the line break on each side of each region or piece, flanks included.
- The source has changed if it has a new size, inode, mtime or ctime, so a `chmod` starts a new
  copy.
- A job that finds the source changed, or the copy damaged or removed, starts over. It tries three
  times in all. One that already has its blocks finishes with the old version.
- A job that starts over reads an index file afresh. It keeps an index that came from a pipe, and
  checks it against the source again, so it exits with 1 if that no longer fits.
- A job that finds damage once it has begun to print stops there, with exit code 3. The next job
  that needs that block replaces the copy.
- No copy is begun while the source is known to be open for writing. A job that finds none first
  watches the source for 50 ms, or for 2.1 s if the system can't tell it that or has coarse times.
- A copy that's damaged, or whose sync fails, is thrown away whole, at once.
- A job that fails in the middle of copying counts as dead, as one that's killed does. Its blocks
  are recovered in the same copy.
- A job claims up to 4 MiB of blocks at a time, or one larger block. While other jobs are copying, it
  stops at 16 separate runs of blocks.
- The report is about the copy of the source's current version, so a new copy starts from zero. It
  lists only sequences that have letters in the copy.
- The copying avoided is the bytes of the blocks that a job needed and another job had copied.
- A job is counted just before it prints or saves. If it can't be within 10 s, or a shorter
  `--wait`, it warns and answers anyway. A power cut may lose the last jobs' counts.
- A job opens its output file only when it would have begun to print. So a bad request is reported
  before a bad FILE, and a job that fails before then never opens a named pipe.
- Rule 10 is about answers. A job's messages go wherever they're sent, even by `2>>` to an input.
- An output file is on the disk once its job exits with 0. If only the last sync fails, the job exits
  with 3 though FILE has the whole answer.
- An output file that's replaced keeps its permissions, and its other hard links keep the old
  contents. It's refused if the user may not write both it and its folder.
- If FILE is also where the job's standard output or error is redirected, it's replaced all the same.
  Those streams keep the old file, so the job's messages are only in FILE if it fails.
