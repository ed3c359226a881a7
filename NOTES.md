# Notes

## Open questions
- **Which index?** SPEC.md doesn't say. It's taken to be the usual `.fai` file of an uncompressed
  FASTA file, as `samtools faidx` writes it.
- **What is "the copying avoided"?** It's taken to be the bytes of the blocks that a job needed and
  didn't have to copy, because another job had copied them.

## Rules that must always hold
1. The letters that I get are exactly the source's, across line breaks and block edges.
2. A block is marked ready only after its contents are safely on the disk.
3. A block that's ready is never fetched again, and two jobs never fetch the same block at once.
4. If the source changes, no answer mixes old and new blocks.
5. A job that dies never leaves the others stuck, and one that's slow only holds up the blocks that
   it's fetching.
6. My job fetches only the blocks that it needs, and never changes the source.
