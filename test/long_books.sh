#!/bin/sh
# Prints books of several sheets. Chromium is slow at that, so these run beside the other checks.
exec node test/browser.mjs long-books
