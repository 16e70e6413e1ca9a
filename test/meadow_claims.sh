#!/bin/sh
# Only current.stet can change the page's meadow. Its claims stop an older one from being put back,
# but just in the functions that have them. So this fails if anything there goes without.
awk '
  function refuse(line) { print "current.stet could put back an older meadow in: " line; failed = 1 }

  declared != "" {
    if ($0 !~ /^  claim @meadow\.follows\(old @meadow\)$/) refuse(declared)
    declared = ""
  }

  /^($|[ }]|\/\/|import |pub var meadow = first_meadow$)/ { next }

  # These replace the meadow on purpose. They have their own claims, and app.stet limits their callers.
  /^pub fn (start_over|restore)\(.*\{$/ { next }

  /^(pub )?fn .*\{$/ { declared = $0; next }
  { refuse($0) }
  END { exit failed }
' site/src/current.stet
