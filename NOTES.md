# Notes

## Open questions
- Does the restart example need to run as JavaScript? Stet has no lock between processes there, so the example doesn't build with `--js`, where it couldn't keep rule 12. The package itself does.

## Rules that must always hold
1. No window of time, wherever it starts, holds more unrefunded weight than its limit allows, even if the supplied time runs backwards. Windows go by the times that were charged, and a lowered admission counts at its final weight. Only a restore can leave a key over its capacity, and none of that weight is forgiven.
2. No positive weight is admitted that leaves a key over its limit, counting all that was restored.
3. A request is charged to all of its limits or to none, and a refused one changes nothing.
4. Nobody is refused while there's room, and "never" is only said of a request that no wait would help.
5. If nothing else happens, a retry at the quoted time succeeds, and any earlier one fails.
6. An admission never gives back more than its own weight in all, however it's lowered and refunded, and never anyone else's. A keeper ignores any receipt that isn't equal to one that it gave out or was restored with.
7. Memory follows the admissions that are still inside their windows, and not all the keys that were ever seen. So does the size of a save.
8. With the same limits, every receipt, refund and lowering since the save, and no sweep since it, a restored keeper answers every call as the original would, except for how many keys it stores.
9. A restore that fails gives no keeper. A damaged save or receipt is refused, and no bytes crash the program.
10. Every later release reads the saves and receipts that an earlier one wrote.
11. Lowering takes the same weight from every key that still holds the admission, and changes no other admission. It never raises a weight, or changes when one expires.
12. The restart example never charges a card beyond its cap, through overlapping runs, failed writes, crashes or a lost save.
13. A payment in that example never gives back more than its own weight in all, through retries and restarts, in whatever order its settlements were stored.

## Other rules
- A key that's listed twice in one request is charged once.
- A request with a weight of 0, or with no keys, is always admitted, even if a key is over its capacity. It moves the clock and stores nothing, so refunding it returns false.
- A capacity of 0 blocks a key: any positive weight never fits.
- A request that would first fit after the last Moment, about 18,000 years from 1970, never fits.
- A late refund frees the limits whose windows still hold the admission, and returns true if there was one.
- A receipt keeps the weight that it was admitted with, however it's lowered.
- Keys needn't be ordered, though the spec says "ordered keys".
- Receipts that are numbered below a save's next number never conflict, with each other or with the save. One that's listed as refunded or lowered frees weight only if it's equal to a saved admission's receipt.
- If a restore is given several lowerings of one receipt, the lowest counts. None of them raises a saved weight, or undoes a refund.
- A lowered admission has one weight. If a restore's longer window puts it back on a key that it had left, it counts there at the lowered weight.
- A save that holds no lowered admission has the same bytes as before lowering existed. An earlier release refuses any other save as damaged.
- A restore that has both a damaged save and receipts that conflict fails for the damage.
- Bytes with a good checksum are still damaged if no keeper could have written them, as when their admissions are out of order or their keys can't be read as the keeper's type. That includes a count of more than 2^62 admissions, which would take 146 years at one a nanosecond, and could leave a keeper with no numbers to give out.
- A restored keeper stores no idle keys.
- In the restart example, a payment that can't be stored still uses up its number and moves the keeper's clock.
- That example stores a refund or a settlement even if it then gives nothing back, and prints nothing for it.
