# Reviews

## 2027-01-06, at 780fb60
I found no wrong admission, quoted time, refund or lowering in the package. There's one bug in the restart example that users will copy, and a harmless one in `restore`.

### Bugs
1. **Two runs of the restart example at once overspend a card, and lose the record of it.** This is demo/restart/main.stet, which README.md gives as the way to survive a restart.
   - Input: build it, and in an empty folder run `./main & ./main; wait`. A deploy whose new process starts before the old one ends is the same situation.
   - Right answer: Ann is charged $300 once, as when the runs take turns, since her cap is $500 an hour. README.md does say that a copy of a keeper counts separately. But it never says that only one process may use the files, and it offers `Conflict` for receipts from two keepers. So at the least, the next start should count both payments or fail.
   - What it did: both runs printed `charging ann $300`, in 20 tries of 20. Six payments left three files in paid/. The next start succeeded, with room for $200 on Ann's card after $600 was charged, and for $860 on all cards where $520 was left.
2. **Some saves that no keeper could have written are accepted.** They have to be forged, and I saw no harm from them.
   - Input: a save with a good checksum, a next number of 1 and one admission, number 0 at the save's clock, which has a weight of 0. Or the same with a weight of 1 and no keys. I made them with `Snapshot.to_bytes`, as restart.tests does.
   - Right answer: `Damaged`. NOTES.md says that bytes are damaged "if no keeper could have written them", and that such a request stores nothing.
   - What it did: `restore` gave a keeper with no keys.

### For the owner to decide
README.md or NOTES.md names each of these gaps. I tried them, and none gives a warning.
- **A damaged final weight is believed.** After one run of the restart example, I cut lowered/2 from `40` to `4`. Cy then had room for $496 and not $460. This is the open question in NOTES.md.
- **`restore` can be called without its lowerings.** Admit 100, save, and lower to 40, which gives back 60. After a restore with four arguments, lowering to 0 gives back 100 more. A program that starts to use `lower` still compiles with its old call. Should the list be required?
- **A key whose `Bytes` line skips a field gets a fresh allowance.** A card with `skip region` spent all of its 500, and had room for 500 after a save and a restore. Should `save` refuse keys that don't read back equal?
- **One wild time empties every window, and outlasts a restore.** Ann spent her 500. After a request with no weight or keys that was dated 100 years ahead, she spent 500 more a second later. The restored keeper then refused her for a century. The ticket "Survive a restart" accepted this.
- **A crash forgets a sweep.** A refund that returned false after a sweep returned true after a restore. That only hurts a caller who had acted on the false.

### What I tried that worked
- 900,000 random calls against a separate model in Python. They had many ties, backward times, repeated keys, the largest weights, windows from 1 µs to the longest, both ends of time, and 44,000 restores with shuffled, repeated lists, half of them under new limits.
- Saves and receipts with 20 types of key, including optionals, tuples, empty records, odd text and a 5 MB key, and an upgrade that merges two keys into one.
- 15 loads at 250,000 and 1,000,000, such as very wide requests, patterned keys, a large map of settings and repeated refunds. Times grew in proportion, and memory was about what README.md says. Admitting, saving and restoring 20 million took 38 s, and peaked at about 7 GB.
- README.md's three examples in a new project, after `stet add`. The restart example stops on a save or a receipt that's cut short, and reads a save through a link.
