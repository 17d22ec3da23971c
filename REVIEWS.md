# Reviews

## 2027-01-06, at 780fb60
I found no wrong admission, quoted time, refund or lowering in the package. There's one bug in the restart example that users will copy, and a harmless one in `restore`.

### Bugs
1. **Two runs of the restart example at once overspend a card, and lose the record of it.** This is demo/restart/main.stet, which README.md gives as the way to survive a restart.
   - Input: build it, and in an empty folder run `./main & ./main; wait`. A deploy whose new process starts before the old one ends is the same situation.
   - Right answer: Ann is charged $300 once, as when the runs take turns, since her cap is $500 an hour. README.md does say that a copy of a keeper counts separately. But it never says that only one process may use the files, and it offers `Conflict` for receipts from two keepers. So at the least, the next start should count both payments or fail.
   - What it did: both runs printed `charging ann $300`, in 20 tries of 20. Six payments left three files in paid/. The next start succeeded, with room for $200 on Ann's card after $600 was charged, and for $860 on all cards where $520 was left.
2. **Some saves that no keeper could have written are accepted.** They have to be forged, and I saw no harm from them.
   - Input: a save with a good checksum, a next number of 1 and one admission, number 0 at the save's clock, which has a weight of 0. Or the same with a weight of 1 and no keys. I made them with `Snapshot.to_bytes`, as restart.tests does.
   - Right answer: `Damaged`. NOTES.md says that bytes are damaged "if no keeper could have written them", and that such a request stores nothing.
   - What it did: `restore` gave a keeper with no keys.

### For the owner to decide
README.md or NOTES.md names each of these gaps. I tried them, and none gives a warning.
- **A damaged final weight is believed.** After one run of the restart example, I cut lowered/2 from `40` to `4`. Cy then had room for $496 and not $460. This is the open question in NOTES.md.
- **`restore` can be called without its lowerings.** Admit 100, save, and lower to 40, which gives back 60. After a restore with four arguments, lowering to 0 gives back 100 more. A program that starts to use `lower` still compiles with its old call. Should the list be required?
- **A key whose `Bytes` line skips a field gets a fresh allowance.** A card with `skip region` spent all of its 500, and had room for 500 after a save and a restore. Should `save` refuse keys that don't read back equal?
- **One wild time empties every window, and outlasts a restore.** Ann spent her 500. After a request with no weight or keys that was dated 100 years ahead, she spent 500 more a second later. The restored keeper then refused her for a century. The ticket "Survive a restart" accepted this.
- **A crash forgets a sweep.** A refund that returned false after a sweep returned true after a restore. That only hurts a caller who had acted on the false.

### What I tried that worked
- 900,000 random calls against a separate model in Python. They had many ties, backward times, repeated keys, the largest weights, windows from 1 µs to the longest, both ends of time, and 44,000 restores with shuffled, repeated lists, half of them under new limits.
- Saves and receipts with 20 types of key, including optionals, tuples, empty records, odd text and a 5 MB key, and an upgrade that merges two keys into one.
- 15 loads at 250,000 and 1,000,000, such as very wide requests, patterned keys, a large map of settings and repeated refunds. Times grew in proportion, and memory was about what README.md says. Admitting, saving and restoring 20 million took 38 s, and peaked at about 7 GB.
- README.md's three examples in a new project, after `stet add`. The restart example stops on a save or a receipt that's cut short, and reads a save through a link.

## 2027-01-06, at 465b1f5
This looks where the review above didn't: lost files, failed writes, other targets, several cores, and changes to a key's type. I found no wrong answer from a keeper either. Two bugs are in the restart example, and one is the package's speed as JavaScript. The code hasn't changed, so the two bugs above still stand.

### Bugs
1. **The restart example takes a lost save for a first run, and gives a fresh allowance.**
   - Input: run demo/restart/main.stet once. Delete paid/0, as README.md allows ("Once a save is stored, the lists only need what came after it was taken"). Ann still has room for $200. Now move `save` away, and run it again.
   - Right answer: it stops, as it does for a save that's cut short. Its own comment on `start` says that a new keeper "would give everyone a fresh allowance". This can't be a first run, since paid/ begins at number 1.
   - What it did: it printed `charging ann $300` and exited with 0. She had been charged $600 under her $500 cap, and had room for $200 more. It also charged her when `save` was a link into a folder that had gone, as with a volume that isn't mounted, and only failed after that.
2. **After one failed write, the example's `refund` and `settle` free the weight without storing that, and a retry succeeds without doing anything.** Its `main` exits on a failure, so I called the unchanged functions from one that carries on, as a server would.
   - Input: Ann pays $500. Call `refund` while refunded/ is renamed away, so that it fails. Put the folder back, and call `refund` again. Then have her pay $460.
   - Right answer: the retry stores the refund and prints `$500 may be spent again`, or it fails. Her $460 is refused unless the refund was stored, since README.md says to store a refund before acting on it.
   - What it did: the retry succeeded, and stored and printed nothing. It then printed `charging ann $460`, so the output and the files both show $960 in an hour and no refund. All cards had room for $740, and for $240 after a restart. Settling for $40 without lowered/ did the same.
3. **As JavaScript, lowering or refunding a wide request takes quadratic time.**
   - Input: a caller built with `stet build --js` admits one request that names 100,000 cards, and refunds it. `stet test tests/scale.tests --js` shows it too: 4 of its 8 tests run out of time.
   - Right answer: about as long as the admission, which took 0.2 s. README.md promises "amortized logarithmic time for each key", says that a refund for 100,000 keys is quick, and leaves out no target.
   - What it did: the refund took 47 s, against 13 ms natively. For 10,000, 20,000 and 40,000 cards it took 0.4, 1.8 and 6.9 s. At 20,000, `lower` took 2 s, and so did a restore that lists the refund.

### For the owner to decide
- **Two tasks can store their lowerings in the wrong order, with no warning.** I put the keeper behind a `shared port`, as README.md suggests, and kept the steps of the example's `settle`. Two tasks settled one hold of $100, for $60 and for $40, which gave back $60. In 182 runs of 500, lowered/0 ended as `60`, and a refund after a restart gave back $60 more, or $120 in all. README.md says that the lowest weight is needed, but not that the example's way of storing it needs one task at a time.
- **A payment that can't be stored still uses up the card.** With paid/ renamed away, `pay` failed for Ann's $300 and charged nothing. With it back, her retry was refused. After a save and a restart she still had room for only $200, and no receipt to refund. README.md says "If you can't store it, don't act". Should it also say to refund it?
- **A key that's a number can't be upgraded to a record.** README.md points to `stet doc SCHEMAS`, whose `version = 2` and `upgrade` take a Text key to a record. From an Int or a `distinct Int`, the same steps give `Damaged`, and so does making an Int or a record optional. If the user has run `stet accept`, check stops the upgrade, but only offers to change the package's private `KeyLists`, or to give up the saves.
- **Deleting a settled payment's receipt stops the example from starting.** After two runs, the save holds payment 2 at $40, so README.md lets paid/2 go. The next run fails with `"paid/2": no such file or folder`, since lowered/2 is still there. README.md doesn't say that they go together.
- **A save repeats a long key for each admission.** With 100,000 admissions on one key of 4,000 bytes, such as a token, the program took 14 MB. Its save was 402 MB, and making it peaked at 1.3 GB. The ticket "Survive a restart" allows this, but it matters if clients choose their keys.

### What I tried that worked
- Killing the built restart example at random moments, 340 times over 300 folders. It always started again, and never printed a second charge for Ann.
- The example of the release before `lower` (cca67aa) and today's, in turn on the same files. Each read the other's, until the old one refused a save that held a lowered admission, as README.md says it will.
- 1.6 million requests from four cores through a `locked port`, lowering each admission, while copies were saved and restored. The weights and the room added up exactly. In `shared_state`, each change copies the keeper, so 40,000 admissions took 32 s, but Stet warns of that.
- 28 changes of a key's type across a restore. Wider integers, new fields, new, reordered and renamed cases, and upgrades from a Text or a variant all kept their charges and receipts. Seven unrelated types were refused as damaged, and the other four are above.
- The tests against the model and of stored bytes, as JavaScript and as Wasm, and the tests of scale as Wasm.
- `stet accept` and `stet release` in a user's project. Code that edits a receipt, builds one from another or sets a keeper's clock doesn't compile.
