# Notes

## Open question
- **Should an initial go with the words of a record's other `"replace_words"` fields, as joined words do?** It doesn't. With the given name `John` and the surname `van Smith` in two fields, "johnsmith" is hidden and "jsmith" gets through, though both are hidden if the name is in one field.

## Rules that must always hold
### What a worker sees
1. A value that's marked for replacement never reaches a worker, even inside free text or a mention of a listed phrase. Cutting a field never shows more than four characters of one. Nor do two words of a customer's name reach a worker joined, within the limit that README.md gives.
2. A worker gets only the fields that its purpose allows, in no more detail than it allows. What's in an ignored field makes no difference to it.
3. In free text, and in a field that's cut to more than four characters, no part of a detail of a listed kind reaches a worker, outside the mentions of its purpose's phrases. Such a cut shows no other field's removed or coarsened value that free text would hide.
4. Listing a kind, changing `"replace"` to `"replace_address"` or listing a phrase never uncovers text that was hidden, apart from that phrase's own mentions.
5. What's hidden for a name doesn't depend on whether it's composed or decomposed, or on which apostrophes it or the text has. The one exception is a cut of up to four characters, which gives its start only if the field has a replaced value's exact bytes. For the name `Sean O'Brien`, a field of just that text gives `Sea` when it's cut to 3, and one of `Sean OʼBrien` gives a stand-in.

### Stand-ins
6. Different firms never get the same stand-in for one customer.
7. A stand-in is restored only if it belonged to the request being answered, in a field's name as in its value.

### Callers
8. Whatever a firm received about a customer is on the officers' list, even after a crash.
9. Only the retailer's clients send requests, only officers read the list, and a worker gets only the requests for its own firm and purpose.

## Other rules
### Requests and jobs
- A request can have one record for each customer. An id is 1 to 256 bytes, and ids are compared exactly.
- Each record has to include every field that its purpose replaces, even if it's blank, since the relay can't hide a name that it wasn't given. Any other field may be left out.
- A job goes to one worker at most. If that worker leaves or asks for the next job, the client gets `abandoned`, and may ask again.
- A request is withdrawn when it times out, when its client closes the connection or just its sending side, and when the relay stops. Requests aren't saved.
- A client that has sent far ahead and then left may still have some requests handed out, since TCP holds its close behind the input that hasn't been read. Four requests of 60 KB are enough for that.
- A connection that's silent for five minutes between commands is closed. A worker gets as long as `--timeout`, if that's longer.

### The officers' list
- A record's stand-ins all have its own customer's tag, so the list for a customer shows just that customer's records. It leaves out what another customer's record says about them.
- Nothing leaves the list by itself.
- The list may show a job that never arrived, if the relay or the connection failed just as it was being sent.

### Stand-ins and their labels
- A customer's stand-in lasts for good with each firm and purpose, so a firm can tell that a complaint is a repeat. A firm that works for two purposes gets different stand-ins for each, so it can't join what they tell it.
- If two purposes keep the same order number, or the same free text, their firms can link their records by it. That's a matter for the officers' policy.
- A part or another spelling of a value gets a numbered stand-in. The numbers start again in each record, and within a record the same text with the same label gets the same stand-in.
- Finds that overlap or touch make one stand-in, whose label goes by the text that it's restored to. A replaced value of the record's own, or another spelling of one, has its field's label. Anything else has the first of `phone`, `card`, `iban` and `email` that's listed and covers all of it, even if it's a replaced value that's escaped or cut short. Failing that, a word of the record's own name has that field's label, and the rest, like part of an address, is `hidden`.
- A kept field isn't searched for shapes, so another customer's email address is `hidden` there and `email` in free text.
- A stand-in may have a value in it by chance, as `[name:…]` has "name" or "a". It's made without looking at the value, so that gives nothing away.

### Restoring an answer
- A numbered stand-in is restored to just the text that it hid, as that was written. So it keeps a link's escapes, and stops where a cut does.
- A field's stand-in stays the same when its value changes. If this request has it too, it belongs to this request, wherever the worker first saw it, and is restored to the value in this request.
- A stand-in that isn't the request's own, or that the worker has altered, reaches the client as it is.
- If two of an answer's names come out the same, the client gets `repeated_field` in place of the answer, unless it's also too large. Only the client hears of either, since they'd tell the worker how long a value is, or that two are the same.

### Finding values
- A value from one record is hidden in all the request's records. Apart from details of the listed kinds, only values that come with the request are looked for. A neighbour's name in a complaint gets through, and so does an old address.
- Where a value is hidden inside a longer word, the whole word goes, because "pl[…]ed" would give away "Ann".
- A replaced value that's under six bytes long is only found across words that it fills, or that are divided where it is. So "C-1" is found in "acc-12", and "Ed" isn't in "the door".
- A coarsened or removed value that's under six bytes long is only hidden as whole words. One with no letters or digits isn't looked for.
- A text is searched as it's written, and again with one layer of a link's escapes undone. A `%` that doesn't begin the escapes of a UTF-8 character is ordinary text. A value isn't read partly as a link and partly not, so "12 Acacia" isn't found in `%12%20Acacia`.

### Names
- A name's words are hidden whole and in their punctuated parts, as "OBrien" and "Brien" are for O'Brien. A single digit isn't hidden by itself.
- Where a word has an `s` after it or an initial before it, the whole word goes, even if it's punctuated, as "O'Neils" is, but not across a space.
- Two words of a name are joined if nothing is between them. Either may be punctuated, as in "JohnO'Neil", and each part of a punctuated word counts as a word too. A word is only joined to itself if the name has it twice.
- A record's `"replace_words"` fields are one name where words are joined, since a policy may have a given name and a surname apart. So if one field is someone else's name, a word that joins the two is hidden too.
- In Thai, Lao, Khmer, Burmese and Japanese kana, which have no spaces, any three letters in a row from a name's word are hidden too.
- Each Chinese character or Korean syllable of a name is hidden wherever it is, since one may be a whole surname. Six bytes are only three Cyrillic letters or two Hindi ones, so Яна hides "меня на". That takes everyday words too, but names outside the Latin alphabet are to be hidden no less than this.

### Addresses
- An address's words are also divided by the commas of other scripts: `，`, `、` and `،`. A word with `;`, `/` or `|` in it is also paired whole with its neighbours, as in "Flat 2/14".
- Five letters or digits in a row of a Chinese or Japanese address are hidden even inside a longer word, and even if those five are all Latin letters or digits. Punctuation isn't counted. A character counts as the letters that it stands for, so `Ⅲ` is three, but a Korean syllable is one.

### Cuts and bands
- A cut field is searched whole, and again as it's cut. So a value that the cut goes through is hidden, and so is the start of a longer number if the cut makes it fit a kind, or makes it a removed value.
- Only a field that's exactly a replaced value gives its start to a short cut, which allows a year of birth. The same date written another way gives a stand-in.
- A field is cut before its stand-ins are put in, so a worker can tell how long a hidden value is from how much else is left.
- A cut of over four characters hides its own value if another field that's removed or coarsened has it too, in any record. So two such cuts of one text hide each other.
- A band that has a replaced value in it, as `30..39` has an id of 9, gets one stand-in for all of it, since either end would give away the other. Phrases make no difference to a band.

### Details found by their shape
- Letters and digits may be of any script, though an IBAN's letters are A to Z. Any white space is a space, CR LF is one line break, and any dash may be in a number. A full-width character is read as its plain one, and `’` as `'`. An invisible character, such as a zero-width space, breaks a detail. An IBAN's groups may have any amount of white space between them.
- A `+` isn't read as a space, though a web form's link writes one that way.
- An opening bracket goes with a phone number only if it's right before the number or its `+`.

### The shop's own phrases
- A letter or digit of any script spoils a mention that it touches, and a letter's accent counts as a letter. A phrase's spaces are matched exactly, even at its ends.
- Where a mention is inside a longer find, the rest of that find stays hidden, even if it's only the space between two mentions, and is labelled as any other hidden text is.

### Pasted tags
- A word in a request that could be a tag, with 16 consonants in a row, is hidden. So are two words that have 16 across the break between them, even if one is a hidden value, so a worker may learn that a value begins or ends with many consonants. A word that's next to a whole tag is left, unless it's all consonants.
- `ʼ`, `ʻ` and `ʹ` break a tag as `'` does. They're still letters in a detail and beside a phrase's mention, since those aren't a record's values.
