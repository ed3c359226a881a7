# Notes

## Rules that must always hold
The owner has accepted the exceptions that README.md lists under "Limits".

1. A job that exits with 0 has answered everything that it was asked for. Each record has exactly the
   source's letters for its pieces, across line breaks and block edges, joined and reversed as asked,
   however long it is.
2. A block is marked ready only after its contents are safely on the disk.
3. A block that's ready is never fetched again for that copy, and two jobs never fetch the same
   block at once.
4. If the source changes, no answer mixes old and new blocks.
5. A job that dies never leaves the others stuck, and one whose source is slow only holds up the
   blocks that it has claimed.
6. A job fetches only the blocks of its pieces and flanks, and those that it needs to check the index.
   Those hold the start and the end of each sequence that's asked for, and the line break on each side
   of each region or piece, flanks included. Introns are otherwise left alone.
7. An output file has what it had before, or byte for byte the whole answer that would have been
   printed. That's so even if the job fails or is killed, or other jobs save to the same file.
8. A job never changes its source, and a `get` never changes its index.
9. At any block size, up to 64 jobs at once take at most about twice as long as one after another.

## Other rules

### Requests
- If any region is bad, nothing is printed. A region is bad if it goes past its sequence's end, or if
  it's both a sequence's name and a part of another sequence.
- A bad region is reported before a bad BED line, and either before a bad output file.
- A BED line of only spaces and tabs is blank. No other line or field is trimmed, and a feature's
  name is printed byte for byte, even if it isn't UTF-8.
- With `--strand`, a field 6 that's there but empty is bad. With `--split`, so is a count of 0.
- A flank is written in plain digits, and may be of any size. Even one of 0 needs `--bed`.

### The source and the copy
- An index may be older than its source, so long as it fits the source's bytes.
- A `chmod` of the source moves its ctime, so it starts a new copy.
- No copy is begun while the source is known to be open for writing. A job that finds no copy first
  watches the source for 50 ms, or for 2.1 s if the system can't tell it that or has coarse times.
- A copy that's damaged, or whose sync fails, is thrown away whole, at once. But a job that finds
  damage once it has begun to print just stops there, with exit code 3, and the next job that needs
  that block replaces the copy.
- A job that finds the source changed, or the copy damaged or removed, starts over. It tries three
  times in all. One that already has its blocks finishes with the old version.
- A job that starts over reads an index file afresh. It keeps an index that came from a pipe, and
  checks it against the source again, so it exits with 1 if that no longer fits.
- A job that fails in the middle of copying counts as dead, as one that's killed does. Its blocks
  are recovered in the same copy.
- A job claims up to 4 MiB of blocks at a time, or one larger block. While other jobs are copying, it
  stops at 16 separate runs of blocks.

### The report
- The report is about the copy of the source's current version, so a new copy starts from zero. It
  lists only sequences that have letters in the copy.
- The copying avoided is the bytes of the blocks that a job needed and another job had copied.
- A job is counted just before it prints or saves. If it can't be within 10 s, or a shorter
  `--wait`, it warns and answers anyway. A power cut may lose the last jobs' counts.

### Output files
- A job opens its output file only when it would have begun to print, so one that fails before then
  never opens a named pipe.
- An output file is on the disk once its job exits with 0. If only the last sync fails, the job exits
  with 3 though the file has the whole answer.
- An output file that's replaced keeps its permissions. It's refused if the user may not write both
  it and its folder.
- Its other hard links keep the old contents, and so do the job's standard output and error if they're
  redirected to it. So the job's messages are only in the output file if the job fails.
