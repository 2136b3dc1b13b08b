#!/bin/sh
# Starts Chromium for test/play.sh, with its network service inside the browser's own process.
# As a process of its own, the service outlives the browser and saves its state in the profile,
# while screenshots.mjs is removing that folder. On a busy machine, that fails with ENOTEMPTY.
exec chromium --enable-features=NetworkServiceInProcess2 "$@"
