# Notes

## Open questions
- **Should one wild time be able to reset every limit, and then stall the keeper?** A keeper can't tell a time that's far in the future from a long quiet spell, so it believes it, even from a sweep or a request with no weight or keys. Everything stored then expires, so each key can spend its whole capacity again at once: under a cap of 500 an hour, 500 is admitted just before the wild time and 500 just after. The receipts date the second a long way ahead, so by their times no window is over its limit, but in real time one is. After that, nothing expires until real time catches up. Refusing any request that's dated before the keeper's clock would stop the second spend, but would refuse everyone until then, and also tasks whose times are only slightly stale. A limit on how far the clock may jump would need a number from the caller, and a way to resume after a real quiet spell.
- **Should two keepers that admit the very same request give out different receipts?** A receipt is a plain value, so if its number, time, weight and keys are all the same in both, it's one receipt, and each keeper refunds its own admission for it, once. Telling those apart would take a name for each keeper from the caller, or a random one, which every user would have to grant. Neither would help with a copy of a keeper.
- **Do keys have to be ordered?** The spec says "ordered keys". Nothing here needs their order, so any type that can be a Map's key is accepted. That takes in numbers, text, tuples and variants, but not floats.

## Rules that must always hold
1. No window of time, wherever it starts, holds more unrefunded weight than its limit allows, even if the supplied time runs backwards. Windows go by the times that were charged.
2. A request is charged to all of its limits or to none, and a refused one changes nothing.
3. Nobody is refused while there's room, and "never" is only said of a request that no wait would help.
4. If nothing else happens, a retry at the quoted time succeeds, and any earlier one fails.
5. A receipt gives back its own weight, once, and never anyone else's. A keeper ignores any receipt that isn't equal to one that it gave out.
6. Memory follows the admissions that are still inside their windows, and not all the keys that were ever seen.

## Other rules
- A key that's listed twice in one request is charged once.
- A request with a weight of 0, or with no keys, is always admitted. It moves the clock and stores nothing, so refunding it returns false.
- A capacity of 0 blocks a key: any positive weight never fits.
- A request that would first fit after the last Moment, about 18,000 years from 1970, never fits.
- A late refund frees the limits whose windows still hold the admission, and returns true if there was one.
