#!/bin/sh
# Chromium for test/play.sh, with its networking in the main process. As a process of its own, the
# network service outlives a killed browser, and writes to the profile while that's being removed.
exec chromium --enable-features=NetworkServiceInProcess2 "$@"
