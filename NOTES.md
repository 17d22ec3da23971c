# Notes

## Rules that must always hold
1. No window of time, wherever it starts, holds more unrefunded weight than its limit allows, even if the supplied time runs backwards. Windows go by the times that were charged, and a lowered admission counts at its final weight. Only a restore can leave a key over its capacity. None of that weight is forgiven, and no more is admitted until it fits.
2. A request is charged to all of its limits or to none, and a refused one changes nothing.
3. Nobody is refused while there's room. If nothing else happens, a retry at the quoted time succeeds and any earlier one fails, and "never" is only said of a request that no wait would help.
4. An admission never gives back more than its own weight in all, however it's lowered and refunded. In the restart example, that holds through retries and restarts too, in whatever order a payment's settlements were stored.
5. A lowering or a refund takes the same weight from every key that still holds the admission, and changes no other admission. It never raises a weight, or changes when one expires. A keeper ignores any receipt that isn't equal to one that it gave out or was restored with.
6. Memory follows the admissions that are still inside their windows, and not all the keys that were ever seen. So does the size of a save.
7. With the same limits, every receipt, refund and lowering since the save, and no sweep since it, a restored keeper answers every call as the original would, except for how many keys it stores.
8. A restore that fails gives no keeper. A damaged save or receipt is refused, and no bytes crash the program.
9. Every later release reads the saves and receipts that an earlier one wrote.
10. The restart example never charges a card beyond its cap, through overlapping runs, failed writes, crashes or a lost save.
11. The package runs as JavaScript as well as natively. The restart example needn't.

## Other rules
- A key that's listed twice in one request is charged once.
- A request with a weight of 0, or with no keys, is always admitted. It moves the clock and stores nothing, so refunding it returns false.
- A capacity of 0 blocks a key: any positive weight never fits.
- A request that would first fit after the last Moment, about 18,000 years from 1970, never fits.
- Keys needn't be ordered, though the spec says "ordered keys".
- Receipts that are numbered below a save's next number never conflict, with each other or with the save. One that's listed as refunded or lowered frees weight only if it's equal to a saved admission's receipt.
- If a restore's longer window puts a lowered admission back on a key that it had left, it counts there at the lowered weight.
- A restore that has both a damaged save and receipts that conflict fails for the damage.
- Bytes with a good checksum are still damaged if their numbers or times are out of order, a saved admission has a weight that no lowering could leave, or their keys can't be read as the keeper's type. So are bytes that count more than 2^62 admissions, which could leave a keeper with no numbers to give out. But a forged admission with no weight or no keys isn't damage, and a restore ignores it.
- In the restart example, a payment that can't be stored still uses up its number and moves the keeper's clock.
- That example stores a refund or a settlement even if it then gives nothing back, and prints nothing for it.
