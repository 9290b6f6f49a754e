#!/bin/sh
# Starts the Chromium that REAL_CHROME names, with its network service in the main process.
# As a process of its own, that service outlives a killed browser and saves a last file in the profile,
# so whoever is removing the profile just then fails with ENOTEMPTY.
exec "$REAL_CHROME" --enable-features=NetworkServiceInProcess2 "$@"
