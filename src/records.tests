test "a reverse complement swaps each pair, and keeps case and other characters" {
  expect reverse_complement("ATCGRYKMBVDHUSWN*-") == "-*NWSADHBVKMRYCGAT".bytes
  expect reverse_complement("atcgrykmbvdhuswnx5") == "5xnwsadhbvkmrycgat".bytes
}
