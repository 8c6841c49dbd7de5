# Reviews

## 2027-01-08, at 3defe50
I found three bugs, and no wrong byte, unreported loss or panic. All three involve a log that was
written as a van would write it. Below, "fill the log" means adding lines to the end of `/log` with
`write_at` until one fails with `:no_space`. The log starts as `write("/log", "")` on a new card.

### Bugs

**1. A drop on a full, sound card may give back none of the room.**
- Input: on 32,768 sectors, fill the log with 300-byte lines, to 13,119,300 bytes. Drop 262,144.
- Right: about that many bytes fit again, since the ticket and README.md say "The room that the
  dropped bytes took is free again". Cutting as many off the end by `resize` frees 317,952.
- Seen: the drop succeeds, but `free_bytes` is 0, also after a mount. A new file of 30,000 bytes
  fails with `:no_space`, and the log takes only 2,100 more bytes. Dropping less, 204,800, frees
  1,802,240, so a caller can't tell how much to drop.
- On 131,072 sectors, a drop of 1 MiB from such a log leaves `free_bytes` at 0, and 600 bytes can
  be added.
- With 4,096-byte lines on 32,768 sectors, a drop of 65,536 makes room for one line. A drop of 4,096
  makes room for none, and the longest patch of weak sectors from 16,384 that `retire` accepts falls
  from 608 to 274.

**2. One dead sector in the log's map makes writing another file take minutes.**
- Input: on 524,288 sectors (256 MiB), write 800 photos of 100,000 bytes, fill the log with 300-byte
  lines, and remove the photos. Of the 8,177 sectors that `owner_of` gives as the log's map, kill
  the middle one, 327,923. Then write new files of 3,000 bytes.
- Right: each takes well under a second. With no dead sector, the slowest took 0.44 s. These calls
  don't name the log, and nothing tells their caller that its map needs rebuilding.
- Seen: the 2,008th write took 112 s, and succeeded. On 131,072 sectors, with 200 photos and sector
  86,536 killed, the 488th took 7.6 s, and so did each of the next 12, when I stopped.

**3. With a weak patch on a full card, a drop is refused where a removal works.**
- Input: on 8,192 sectors, fill the log with 300-byte lines, drop 512, and fill it again, to
  3,631,588 bytes. Make sectors 7,900 to 8,191 weak, which is 3.6% of the card. Drop 4,096.
- Right: it succeeds, by rule 14 of NOTES.md and the ticket: "Like a removal, a drop works on a full
  card, however much of the file stays". There, `remove` succeeds, and so does cutting 4,096 bytes
  off the end.
- Seen: it fails with `:no_space`, as do drops of 512, 65,536 and 262,144, and retiring the patch.
  The file is unchanged. A drop of 1 MiB works.

### Known gaps, for the owner to decide
The documents allow each of these, and I saw each happen.
- **A nameless file's padding can be bytes that were cut off.** Write `keep SECRET`, resize it to 4
  bytes, kill the catalog, mount and rescue. The copy begins `keep SECRET`. Should padding be zeros?
- **A card that's swapped without `unmount` gives another file's bytes.** Reading `/a` returned the
  other card's `/b`, with no error. That matters if the two vans share cards.
- **The last-resort rescue can pass off lost bytes as good.** Lose a sector, write its first byte
  again, kill the list of losses, mount, and call `rescue_from_lossy`. The other 511 lost bytes read
  as zeros, and the report has no losses.
- **A dead patch on a full card can leave no way to trim the log.** In bug 3, kill those sectors
  instead. Drops fail with `:map_destroyed`, and retiring the patch with `:no_space`, though the
  whole log can be removed. With just one map sector dead, `rebuild_map` and then the drop worked.

### What else I tried
- I read all of src/, and ran the demo and README.md's first example.
- I ran 2,000 random histories of 150 steps against a sparse model of my own. They had writes,
  resizes and drops at offsets up to 2 TiB, power cuts in drops, mounts, and weak and dead sectors.
  Each ended with a preview and a rescue, with all file maps or the whole reverse map dead. Sizes,
  bytes and losses always matched, and `check` found nothing.
- I filled cards of 512 KiB to 256 MiB with logs and photos, and compared drops with `resize` and
  `remove`. On those up to 16 MiB I also moved a bad patch of an eighth across the card.
- I didn't open a card with an earlier version after a drop.
