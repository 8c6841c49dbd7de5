# Notes

## Rules that must always hold
1. The forward and reverse maps agree exactly after every completed call.
2. A retired sector is never allocated again, even after a `format`. The exception is
   `format_lossy`, which forgets those whose record is lost.
3. A read returns the bytes that the file holds, or fails. Only the lossy calls give that up. Lost
   bytes are reported as an exact range and give an error when read, while the rest of the file
   stays readable.
4. A repair loses nothing that could still be read, and a rebuilt file map gives back the same file.
   On a card that was sound, any one dead sector of a file's map can be repaired, however full the
   card is, and whatever was dropped before.
5. Finding a sector's owner takes one tree search.
6. A change happens wholly or not at all, even if the power is cut, and a rescue is one change. If
   it fails with `:no_power`, it may have happened. Any other failure leaves everything that could
   be read, repaired or rescued just as it was, including nodes that have died since they were read.
7. What a successful call saved or retired is never silently undone. Whichever header slots die,
   `mount` gives its result, or that of later calls, or fails. Only `mount_lossy` and
   `format_lossy` give that up.
8. On a card that was sound, one bad patch of up to an eighth of it costs only the bytes that lay in
   the patch, however full the card is. No such run holds both copies of any shared bookkeeping.
   Keeping them apart never refuses a removal or a repair. README.md gives the limit.
9. A rescue saves every byte that the surviving bookkeeping leads to, and makes up none. Each byte
   of a copied file is the original's, or is lost as in rule 3. The exceptions are the last resort,
   and up to 511 bytes of padding on a file that has lost its name.
10. A rescue never writes to the old card. A preview gives the same report, and writes nothing.
11. After a drop, the file reads as the old one did from that offset on, and no other file has
    changed.
12. Like a removal, a drop works on a full card, however much of the file stays. That holds while up
    to 1/28 of the card is weak. README.md gives the limit.
13. On a sound card, once 65,536 bytes or more have been dropped, at one go or in several drops in a
    row, at least three quarters as many fit again, as lines of a log or as one file. Dropped gaps
    don't count. Keeping copies apart, by rule 8, comes before giving back a drop's room.

## Other rules
- When both copies of shared bookkeeping are lost, the calls that need it fail with
  `:bookkeeping_lost`. Files can still be read without the reverse map.
- A path starts at the top folder, with or without a `/`. Names are compared byte for byte, and
  can't be `.` or `..`. `rename` never replaces anything.
- Gaps in a file take no room and read as zeros.
- A read that would return more than 1 GiB, gaps included, fails with `:read_too_large`. If any of
  those bytes are lost, it fails with `:lost` instead.
- Writing over lost bytes, or cutting them off, clears just those bytes from the list of losses.
- A drop moves a file's losses and gaps along with its bytes, and `owner_of` gives the new offsets.
  The file can then grow to 2 TiB again, but the first write that ends more than 2 TiB past where it
  first began renumbers its map, and needs room for a second one while it does.
- A drop checks its path first. Then a number that isn't a multiple of 512 fails with
  `:not_whole_sectors`, even one that's past the file's end. Dropping 0 bytes writes nothing, so it
  succeeds on a volume that can only be read.
- A drop needs the file's map, as `resize` does, and fails with `:map_destroyed` until it's rebuilt.
  `remove` works without the map, and `retire` rebuilds any that it needs.
- A rebuilt map keeps each of its old nodes that's sound and right, so it needs room only for the
  others and those above them.
- A read never retires anything. A call that needs a dead sector's contents fails with
  `:dead_sector` until the caller retires it.
- A sector that refuses a write is retired as part of that change, unless it's a header's.
- A file that's replaced needs room for both its old and its new contents.
- A repair that needs more than is left of the room for repairs fails with `:no_space`, and the
  caller can pass fewer sectors, or remove a file. If it leaves the card with at most one retired
  sector, it may use the room for removals too.
- What a drop frees is promised to new data, also after a mount, even if a rescue or an earlier
  version has used the room for repairs. But once a sector is retired, that room is made up first.
- A call that adds data may also move up to 128 sectors of any files' contents off each side of the
  card, to make room for bookkeeping, and fails with `:no_space` if that isn't enough. It skips
  those that it can't read, or whose part of their map is lost, and gives up after 128 such runs. It
  then goes ahead even if that side is short of room.
- Shared bookkeeping stays out of the middle eighth of the card. So a card of nothing but empty
  files and folders refuses more while `free_bytes` still counts that eighth.
- The reverse map keeps spare sectors for its nodes, and counts as their owner.
- `retire` won't leave a volume with fewer than two sound headers.
- If only weak slots have a header, and another slot may have had a newer one, `mount` fails with
  `:header_lost`. `mount_lossy` opens such a card, for reading only.
- A mount writes to the card only to put back copies of the header that are missing or old. `check`
  doesn't report those.
- After `:no_power`, a volume shows the call as done if any slot got its header. Its next successful
  change makes what it shows final. Until then, a mount may give either.
- `format` fails if the record of a retired sector may be lost, going by the header's count of them.
  A card with no trace of a header, or with one for another size, counts as new.
- `format` leaves the old volume whole until the new one is saved, so it needs a few free sectors.
  So does `format_lossy` if it can. If too few of them work, it writes over the old volume, and a
  power cut may then leave files with wrong bytes, or lose the record of retired sectors.
- If a mounted volume's card is swapped or changed elsewhere, a change fails with `:wrong_card`. So
  does a rescue from it, if a sound slot has another header.
- A volume can't be mounted on a card of another size. Rescue its files instead.
- A rescue keeps names, sizes, gaps and losses. Ids and retired sectors belong to their own card.
- A rescue finds a sector through the file's own map or the reverse map. Bytes that have none are a
  gap if the file's own map shows that, or the whole reverse map is readable. Otherwise they're
  lost. It doesn't need the name index, and it uses any nodes that the volume read before they died.
- A file that has lost its name has lost its own map too, and is only copied if the reverse map has
  contents for it. A nameless folder is copied if something named is in it. They go directly in the
  first free one of `lost+found`, `lost+found.1` and so on, which is only made when it's needed.
- A rescue fails with `:header_lost` if the old header may be out of date, and with
  `:bookkeeping_lost` if any of its list of lost bytes is unreadable. The last resort goes ahead,
  and any gap that the missing part of the list may have covered becomes lost.
- A rescue fails with `:no_power` if the old card has none, and nothing counts as lost.
- A rescue's report sorts paths byte for byte, so `/lost+found/10` comes before `/lost+found/2`.
