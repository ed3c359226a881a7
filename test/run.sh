#!/bin/sh
# Tries the built program on a tiny reference.
set -eu

printf '>chr1 demo\nACGTACGT\nTTGGCCAA\nNN\n>chr2\nacgt\n' > ref.fa
printf 'chr1\t18\t11\t8\t9\nchr2\t4\t38\t4\t5\n' > expected.fai
"$PROGRAM" index ref.fa -o ref.fa.fai
diff expected.fai ref.fa.fai

"$PROGRAM" get ref.fa --cache cache chr1:7-12 chr2 > out
printf '>chr1:7-12\nGTTTGG\n>chr2\nacgt\n' | diff - out

"$PROGRAM" get ref.fa --cache cache chr1 -o chr1.fa
printf '>chr1\nACGTACGTTTGGCCAANN\n' | diff - chr1.fa

printf 'chr1\t1\t12\ttx\t0\t-\t1\t12\t0\t2\t3,4\t0,7\n' > genes.bed
"$PROGRAM" get ref.fa --cache cache --bed genes.bed --strand --split --upstream 2 > out
printf '>tx chr1:2-14(-)\nGGCCAAACG\n' | diff - out
