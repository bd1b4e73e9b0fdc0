#!/bin/sh
# Plays the page past five minutes, on a software GPU. That takes about ten.
cd "$(dirname "$0")/.." && exec stet test --browser site/src/page/past.tests --only "after five minutes"
