#!/bin/sh
# Tries the built program on a tiny reference.
set -eu

printf '>chr1 demo\nACGTACGT\nTTGGCCAA\nNN\n>chr2\nacgt\n' > ref.fa
printf 'chr1\t18\t11\t8\t9\nchr2\t4\t38\t4\t5\n' > expected.fai
"$PROGRAM" index ref.fa > ref.fa.fai
diff expected.fai ref.fa.fai

"$PROGRAM" get ref.fa --cache cache chr1:7-12 chr2 > out
printf '>chr1:7-12\nGTTTGG\n>chr2\nacgt\n' | diff - out
