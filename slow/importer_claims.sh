#!/bin/sh
# Releases an importer with a claim about the ranges, for each type of score and either winner. Run
# it from the package's top.
. test/support/importing.sh

for winner in '' ', winner: :lowest'; do
  release_range_claim 'Int' '1' '2' "$winner"
  release_range_claim '(Int, Int, Int)' '(1, 2, 3)' '(2, 2, 2)' "$winner"
  release_range_claim 'List<Int>' '[1, 2]' '[2]' "$winner"
  release_range_claim '[Int; 2]' '[1, 2]' '[2, 2]' "$winner"
  release_range_claim 'List<Text>' '["a"]' '["a", "b"]' "$winner"
  release_range_claim 'List<(Int, Int)>' '[(1, 2)]' '[(2, 2)]' "$winner"
  release_range_claim '(Int, List<Int>)' '(1, [2])' '(2, [2])' "$winner"
  release_range_claim '[Int; 3]' '[1, 2, 3]' '[2, 2, 2]' "$winner"
  release_range_claim 'List<F64>' '[1.0, 2.0]' '[2.0]' "$winner"
  release_range_claim '[F64; 3]' '[1.0, 2.0, 3.0]' '[2.0, 2.0, 2.0]' "$winner"
  release_range_claim 'List<[F64; 3]>' '[]' '[[1.0, 2.0, 3.0]]' "$winner"
  release_range_claim 'List<List<F64>>' '[[1.0]]' '[[2.0]]' "$winner"
done
