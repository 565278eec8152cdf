#!/bin/sh
# Lays out five rows that share some titles, looks for a second, and then holds the right button
# past 300 titles, at about 20 a second.
set -e

for row in 0 1 2 3 4; do
  echo "row $row" $(seq -f 'title-%g' $((row * 100)) $((row * 100 + 399)))
done

sleep 1
for _ in $(seq 300); do
  echo right
  sleep 0.05
done
