# Notes

## Open questions
- **Should a dead job's blocks be recovered in place?** They are, which leaves one exception to
  rule 2. If a job's sync fails, and it's killed before it removes the copy or can't remove it, the
  next job sees only a dead job. It writes and syncs those blocks again, which on some disks doesn't
  save them. Their checksums then catch the loss, and the copy is replaced. The other choice is a
  new copy after every death, which would fetch ready blocks again.
- **Which index?** SPEC.md doesn't say. It's taken to be the usual `.fai` file of an uncompressed
  FASTA file, as `samtools faidx` writes it.
- **Should an index that's older than the source be refused?** It isn't, since downloads and copies
  often leave a good one older. It's checked against the source's bytes instead. An old index still
  passes, and gives wrong letters, if the sequence's ends and the line breaks around the region are
  at the same offsets, but other records or uneven lines are hidden in between. Ruling that out
  means refusing older indexes, or fetching each sequence from its start.
- **What counts as a change to the source?** A new size, inode, mtime or ctime, since comparing
  contents would mean reading all of it. So a `chmod` starts a new copy, and a change is missed if
  the file system doesn't report it. tmpfs doesn't report a write through `mmap`, and an answer then
  mixes old and new blocks. Replacing the source by a rename is safe there too.
- **Should a copy be as private as its source?** It isn't: it gets the umask's permissions, so that
  users can share a cache. A source that only its owner can read needs a private cache folder. The
  other choice is to give the copy the source's group and permissions.
- **What is "the copying avoided"?** It's taken to be the bytes of the blocks that a job needed and
  didn't have to copy, because another job had copied them.

## Rules that must always hold
1. The letters that I get are exactly the source's, across line breaks and block edges.
2. A block is marked ready only after its contents are safely on the disk.
3. A block that's ready is never fetched again for that copy, and two jobs never fetch the same
   block at once.
4. If the source changes, no answer mixes old and new blocks.
5. A job that dies never leaves the others stuck, and one whose source is slow only holds up the
   blocks that it has claimed.
6. My job fetches only the blocks that it needs, and never changes the source.

## Other rules
- If any region is bad, nothing is printed. One that goes past its sequence's end is refused.
- A region that is both a sequence's name and a part of another sequence is refused as ambiguous.
- To check the index, a job also needs the blocks at the start and the end of each sequence, and
  those with the line break on each side of each region.
- A job that finds the source changed, or the copy damaged or removed, starts over. It tries three
  times in all. One that already has its blocks finishes with the old version.
- A job that finds damage once it has begun to print stops there, with exit code 3. The next job
  that needs that block replaces the copy.
- No copy is begun while the source is known to be open for writing. A job that finds none first
  watches the source for 50 ms, or for 2.1 s if the system can't tell it that or has coarse times.
- A copy that's damaged, or whose sync fails, is thrown away whole, at once.
- A job that fails in the middle of copying counts as dead, as one that's killed does.
- A job claims up to 4 MiB of blocks at a time, or one larger block.
- The report is about the copy of the source's current version, so a new copy starts from zero. It
  lists only sequences that have letters in the copy.
- A job is counted just before it prints. If it can't be within 10 s, or a shorter `--wait`, it
  warns and answers anyway. A power cut may lose the last jobs' counts.
