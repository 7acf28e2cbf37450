# Notes

## Open questions
- **How long does a stand-in last?** SPEC.md doesn't say. A customer keeps one for good with each firm and purpose, so a firm can tell that a complaint is a repeat. New ones for each request would tell it less.
- **What about details that aren't in the request?** The relay keeps no list of customers, so it can only hide the values that come with the request. A neighbour's name in a complaint gets through, and so does a misspelled or an old address.
- **Can firms link their records by other fields?** If two purposes keep the same order number, or the same free text, they can. The relay leaves that to the officers' policy.
- **Is a value hidden inside a longer word?** A replaced one is, since SPEC.md says "never". The whole word goes, because "pl[…]ed" would give away "Ann". So a very short name or customer id also hides innocent words and numbers.
- **How long is the record of what firms received kept?** For good. Nothing erases it.

## Rules that must always hold
1. A value that's marked for replacement never reaches a worker, even inside free text.
2. A worker gets only the fields that its purpose allows, in no more detail than it allows.
3. Different firms never get the same stand-in for one customer.
4. A stand-in is restored only if it belonged to the request being answered.
5. Whatever a firm received about a customer is on the officers' list, even after a crash.
6. Only the retailer's clients send requests, only officers read the list, and a worker gets only the requests for its own firm and purpose.
