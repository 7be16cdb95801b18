#!/bin/sh
# Runs the tests that read pixels. They start a program, so plain `stet test` has to leave them out.
exec stet test site/src/marks.tests --browser --scripts --thorough
