# Notes

## Open questions
- **Can a card return wrong bytes without saying so?** SPEC.md speaks only of failing sectors, so we
  assume that a read gives what was written or fails, as on a card with error correction.
  Bookkeeping has checksums anyway. The contents of files don't.
- **What if the reverse map itself is hit?** SPEC.md only asks to rebuild file maps. We keep two
  copies of the reverse map and of the other shared bookkeeping, and mend one from the other.
  If both copies of a node are lost, the calls that need it fail.

## Rules that must always hold
1. The forward and reverse maps agree exactly after every completed call.
2. A retired sector is never allocated again.
3. Lost bytes are reported as an exact range and give an error when read, while the rest of the
   file stays readable.
4. A repair loses nothing that could still be read, and a rebuilt file map gives back the same file.
5. Finding a sector's owner takes one tree search.
6. A call that fails, or that a power cut interrupts, leaves every file as it was.
