# Reviews

## 2027-01-08, at 3defe50
I found three bugs, and no wrong byte, unreported loss or panic. All three involve a log that was
written as a van would write it. Below, "fill the log" means adding lines to the end of `/log` with
`write_at` until one fails with `:no_space`. The log starts as `write("/log", "")` on a new card.

### Bugs

**1. A drop on a full, sound card may give back none of the room.**
- Input: on 32,768 sectors, fill the log with 300-byte lines, to 13,119,300 bytes. Drop 262,144.
- Right: about that many bytes fit again, since the ticket and README.md say "The room that the
  dropped bytes took is free again". Cutting as many off the end by `resize` frees 317,952.
- Seen: the drop succeeds, but `free_bytes` is 0, also after a mount. A new file of 30,000 bytes
  fails with `:no_space`, and the log takes only 2,100 more bytes. Dropping less, 204,800, frees
  1,802,240, so a caller can't tell how much to drop.
- On 131,072 sectors, a drop of 1 MiB from such a log leaves `free_bytes` at 0, and 600 bytes can
  be added.
- With 4,096-byte lines on 32,768 sectors, a drop of 65,536 makes room for one line. A drop of 4,096
  makes room for none, and the longest patch of weak sectors from 16,384 that `retire` accepts falls
  from 608 to 274.

**2. One dead sector in the log's map makes writing another file take minutes.**
- Input: on 524,288 sectors (256 MiB), write 800 photos of 100,000 bytes, fill the log with 300-byte
  lines, and remove the photos. Of the 8,177 sectors that `owner_of` gives as the log's map, kill
  the middle one, 327,923. Then write new files of 3,000 bytes.
- Right: each takes well under a second. With no dead sector, the slowest took 0.44 s. These calls
  don't name the log, and nothing tells their caller that its map needs rebuilding.
- Seen: the 2,008th write took 112 s, and succeeded. On 131,072 sectors, with 200 photos and sector
  86,536 killed, the 488th took 7.6 s, and so did each of the next 12, when I stopped.

**3. With a weak patch on a full card, a drop is refused where a removal works.**
- Input: on 8,192 sectors, fill the log with 300-byte lines, drop 512, and fill it again, to
  3,631,588 bytes. Make sectors 7,900 to 8,191 weak, which is 3.6% of the card. Drop 4,096.
- Right: it succeeds, by rule 14 of NOTES.md and the ticket: "Like a removal, a drop works on a full
  card, however much of the file stays". There, `remove` succeeds, and so does cutting 4,096 bytes
  off the end.
- Seen: it fails with `:no_space`, as do drops of 512, 65,536 and 262,144, and retiring the patch.
  The file is unchanged. A drop of 1 MiB works.

### Known gaps, for the owner to decide
The documents allow each of these, and I saw each happen.
- **A nameless file's padding can be bytes that were cut off.** Write `keep SECRET`, resize it to 4
  bytes, kill the catalog, mount and rescue. The copy begins `keep SECRET`. Should padding be zeros?
- **A card that's swapped without `unmount` gives another file's bytes.** Reading `/a` returned the
  other card's `/b`, with no error. That matters if the two vans share cards.
- **The last-resort rescue can pass off lost bytes as good.** Lose a sector, write its first byte
  again, kill the list of losses, mount, and call `rescue_from_lossy`. The other 511 lost bytes read
  as zeros, and the report has no losses.
- **A dead patch on a full card can leave no way to trim the log.** In bug 3, kill those sectors
  instead. Drops fail with `:map_destroyed`, and retiring the patch with `:no_space`, though the
  whole log can be removed. With just one map sector dead, `rebuild_map` and then the drop worked.

### What else I tried
- I read all of src/, and ran the demo and README.md's first example.
- I ran 2,000 random histories of 150 steps against a sparse model of my own. They had writes,
  resizes and drops at offsets up to 2 TiB, power cuts in drops, mounts, and weak and dead sectors.
  Each ended with a preview and a rescue, with all file maps or the whole reverse map dead. Sizes,
  bytes and losses always matched, and `check` found nothing.
- I filled cards of 512 KiB to 256 MiB with logs and photos, and compared drops with `resize` and
  `remove`. On those up to 16 MiB I also moved a bad patch of an eighth across the card.
- I didn't open a card with an earlier version after a drop.

## 2027-01-08, a second review, at 89a1e3d
I looked where the review above didn't: repairs after a drop, bad sectors in free space, what a
failed call leaves behind, and earlier versions. I found four more bugs, and no wrong byte or panic.
The code hasn't changed since that review. "Fill the log" means what it does there.

### Bugs

**1. Once a full log has had a drop, one dead sector of its map can't be repaired.**
- Input: on 32,768 sectors, fill the log with 300-byte lines, drop 65,536, and fill it again, to
  14,365,964 bytes. Kill sector 16,868, which is one of the 870 in the log's map. Call `retire` with
  just that sector, or `rebuild_map("/log")`.
- Right: both succeed, and the whole log reads, as they do for the first fill. By rule 8, a bad
  patch "costs only the bytes that lay in the patch, however full the card is", and this one holds
  none. NOTES.md also says that new data leaves 272 sectors of this card for repairs.
- Seen: both fail with `:no_space`. So `read` still fails with `:map_destroyed`, 17,408 bytes can't
  be read even by `read_at`, and a drop fails too. NOTES.md says to pass fewer sectors or remove a
  file, but there's one of each. What worked was a rescue onto another card, or cutting off the
  log's newest bytes: 65,536 were enough, and 4,096 weren't.
- `retire` refused each of the 87 map sectors that I tried, and a weak one too. It also happens on
  8,192 sectors, with lines of 100 and 1,000 bytes, and after drops of 4,096.

**2. A weak patch in unused space makes a drop take minutes.**
- Input: on 2,097,152 sectors (1 GiB), add 666,667 lines of 300 bytes to an empty `/log`. Then, again
  and again, add 200 lines and drop 4,096 bytes. After the third drop, make the 100,000 sectors from
  1,957,524 weak. They're all free, and the card is only a quarter full.
- Right: a drop takes about 0.1 s and 34,000 writes, plus one refused write for each weak sector
  that it meets. If the patch is retired first, which takes under 1 ms, every drop is that quick.
- Seen: the sixth drop took 131 s, and 157 s in another run, and succeeded. `card().writes` rose by
  673,873,707, which is as many as writing the whole card 321 times. On 256 MiB, with a log of 30 MB
  and 20,000 weak sectors from 498,287, the fifth drop made 14,649,530 writes, against 5,100.

**3. A call that's refused can make files unreadable, and cost them their names.**
- Input: on 1,024 sectors, make `/van`, and write 5,000 bytes to `/van/door.jpg`. Kill 6 and 1,019,
  the catalog's two copies. The photo still reads, and a preview has no lost names. Now call
  `make_folder("/van")`, which fails with `:already_exists`.
- Right: nothing changes, since such a failure "leaves the files as they were" (README.md), and a
  rescue "uses any nodes that the volume read before they died" (NOTES.md). Without that call, a
  rescue keeps the name, and `retire([6, 1019])` mends the card, also for a later mount.
- Seen: the read and that `retire` now fail with `:bookkeeping_lost`, and the rescue gives
  `/lost+found/2`, which isn't what the preview said. A `write` that fails with `:no_space` does the
  same. So does a `retire` that fails with it, after which NOTES.md says to pass fewer sectors.

**4. A full card with one retired sector may not fit on a new card of its size.** It's a rare case.
- Input: on 8,192 sectors, retire 4,097. Write empty files, each named by 245 `n`s and its number,
  until one doesn't fit, which makes 1,402. Rescue them onto a new card of 8,192 sectors.
- Right: it succeeds, since "a full card fits on a new one of its size" (README.md).
- Seen: it fails with `:no_space`, and likewise on 1,024 and 65,536 sectors. It succeeds with no
  retired sector, or with 200 `n`s.

### Known gaps, for the owner to decide
The documents allow each of these, and I saw each happen.
- **Repairing one patch can leave the card open to a tiny second one.** Fill 8,192 sectors with
  3,000-byte files, kill the last 1,024, and remove the oldest files until `retire` accepts the
  patch, which takes 15. Then 189 nodes have their copies less than an eighth apart. Killing 3,251
  and 3,264 and mounting made 24 files unreadable, and a removal failed with `:bookkeeping_lost`.
- **README.md's way to repair stops just when it's most urgent.** In bug 3, before the refused call,
  `check()` fails with `:bookkeeping_lost`, so it gives no sectors to retire. Yet retiring the dead
  ones would still mend everything, until the card is unmounted.
- **Making room for a repair can take a minute.** On 16 GiB of photos and signatures, kill the first
  eighth but for sector 0. Removing the 13,284 oldest files, after which `retire` accepted the patch,
  took 63 s. That's 4.7 ms each, where README.md gives 55 µs on a sound card.
- **Eight dead sectors can put every file out of reach.** If all the header slots die, even
  `mount_lossy` fails, so there can be no rescue.

### What else I tried
- I read all of src/ but its tests.
- I ran 800 random histories on sound cards of 64 KiB to 8 MiB, with up to three logs and photos,
  filling each 12 times. No removal, `resize` or drop was refused, the copies stayed an eighth
  apart, every rescue fitted, and `check` found nothing. These found bug 1.
- I ran about 2,000 on full cards that wear out, a sector or a patch at a time. A rescue's report was
  always the preview's, and no repair changed what was lost. These found bug 4. Neither kind of
  history compared the files' bytes.
- I moved a weak and a dead eighth across full cards with up to three logs that had had no drop.
  Removals, `format` and rescues all worked.
- Full cards from the first version, 2cfd4e7, read correctly, took drops and could be rescued. The
  version before drops, 8bef009, refused a log after a drop, as README.md warns.
- On the largest card, of 2^32 - 1 sectors, a repair, a drop, a mount and a format all worked.
- As the issue asked, I didn't check what README.md calls proved.
