#!/bin/sh
# Checks that no proof needs a long search. `stet prove` saves each one that does in proofs/found/,
# so run that first, as the gate does.
#
# `stet add` doesn't copy that folder. So an app has to find such a proof again, and if its search
# gives up, it reports that the package isn't proved.
set -eu

saved=$(ls proofs/found 2>/dev/null || true)
if [ -n "$saved" ]; then
  echo "These proofs need a long search, which may fail in an app that adds the package:"
  echo "$saved"
  echo "Add steps or lemmas, and delete these files, until 'stet prove --thorough' saves none."
  exit 1
fi
