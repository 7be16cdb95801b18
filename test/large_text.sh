#!/bin/sh
# Clicks every key, and measures the fullest bench, with the browser's largest text.
set -e
site/test_with_text_size.sh 24 site/src/bench.tests --only "own letter"
site/test_with_text_size.sh 24 site/src/bench.tests --only "ten slots"
