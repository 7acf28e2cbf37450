# Stand-ins for outside workers

A relay between a retailer and the outside firms that work for it. The retailer's *clients* send requests about customers. The relay keeps, coarsens, removes or replaces each field, as the firm's purpose says, and hands the result to one of that firm's *workers*. It restores the stand-ins in the worker's answer, and *officers* can list what each firm received about any customer.

## Running it
    stet build
    export TOKENS=shop:shop-secret-0123456789,sortly_1:sortly-secret-0123456789,olga:olga-secret-0123456789
    tmp/main --listen 127.0.0.1:9000 --policy policy.example.json

`TOKENS` has a `name:token` pair for each caller. Use 16 random bytes for a real token. `--data DIR` is where the relay saves its records (`data` by default), and `--timeout 60s` is how long a request waits for its answer. The policy and the tokens are read at startup. The relay speaks plain TCP, so put a TLS tunnel in front of it for callers on other machines.

This plays all three roles, in bash:

    exec 3<>/dev/tcp/127.0.0.1/9000 4<>/dev/tcp/127.0.0.1/9000 5<>/dev/tcp/127.0.0.1/9000
    hear() { read -r line <&"$1"; echo "$line"; }
    echo '{"type":"hello","token":"shop-secret-0123456789"}' >&3; hear 3
    echo '{"type":"hello","token":"sortly-secret-0123456789"}' >&4; hear 4
    echo '{"type":"hello","token":"olga-secret-0123456789"}' >&5; hear 5

    echo '{"type":"ask","firm":"sortly","purpose":"complaints","records":[{"customer":"C-1001","fields":{"name":"Ann Lee","email":"ann@example.com","age":"34","phone":"07700 900123","message":"Ann Lee here. It broke! Ring 07700-900-123, ask for ANN."}}]}' >&3
    echo '{"type":"next"}' >&4; hear 4
    job=$(cut -d'"' -f8 <<< "$line"); name=$(cut -d'"' -f20 <<< "$line")
    echo '{"type":"answer","job":"'$job'","fields":{"reply":"Sorry, '$name'"}}' >&4; hear 4
    hear 3
    echo '{"type":"list","customer":"C-1001"}' >&5; hear 5; hear 5

The client's answer says `Sorry, Ann Lee`. The worker saw this, where TAG is 16 random letters for the customer, and REQ is 16 more for this request:

    {"customer":"[customer:TAG]","fields":{"name":"[name:TAG]","email":"[email:TAG]","age":"30..39",
     "message":"[name:TAG] here. It broke! Ring [phone-3-REQ:TAG], ask for [name-4-REQ:TAG]."}}

## The policy
[policy.example.json](policy.example.json) gives each caller a role, and each worker one firm and one purpose. A purpose gives each field a treatment:

| Treatment | What the worker gets |
|-|-|
| `"keep"` | The value, with stand-ins for any replaced values in it |
| `"free_text"` | The same, with stand-ins for any coarsened or removed values, parts of addresses and detected details too |
| `{"coarsen": {"first": 3}}` | Its first 3 characters, with stand-ins as for `"keep"`. A cut of over 4 characters also loses parts of addresses and detected details |
| `{"coarsen": {"band": 10}}` | The band that a whole number is in, such as `30..39` |
| `"remove"`, or not listed | Nothing |
| `"ignore"` | Nothing, and the value isn't looked for in other fields. Use it for harmless ones, or `"gift":"no"` would hide every "no" in free text |
| `"replace"` | A stand-in. The customer's id is always replaced |
| `"replace_words"` | A stand-in, and each word of the value is hidden wherever it recurs too. Use it for names |
| `"replace_address"` | A stand-in, and each two neighbouring words of the value are hidden in free text and in cuts of over 4 characters too. So `12 Acacia Avenue, Leeds` hides "12 Acacia" and "Acacia Avenue", but one word alone stays readable |

A value is found in a text whatever its case, accents, spaces and punctuation, and where any of its characters are escaped as in a link, such as `%40` for `@`. Other encodings aren't found, such as base64, HTML's `&#64;` or a second layer of escapes. Nor is a value that's misspelled or put another way, as `+44 7700` is for `07700`, unless it's found by its shape. NOTES.md has the finer rules.

A name's word of three letters or more is also hidden with just an `s` after it, or just the initial of another of that name's words before it, as in "the Smiths" and "jsmith". If it's under six bytes long and isn't the whole name, it gets through in any other longer word, such as "blacksmith", "Smithson" or "jsmiths".

A stand-in that's pasted into a request has its tag hidden, so that it can't reach another firm. Both parts are hidden if the tag is broken in one place, by anything but letters and digits, as in wrapped mail. It isn't found if it's broken in two places, or by a letter or a digit.

**Use long ids, and leave an unknown value blank.** A replaced value is hidden however short it is, even inside longer words. So an id of `7` spoils "iPhone 7", a placeholder of `N/A` spoils "final" and "in a", and a worker that guesses the missing words learns the value.

### Details found by their shape
Customers also give details that aren't in their record. Beside `"purposes"`, the policy may have `"detect": {"complaints": ["phone", "card", "iban", "email"]}`, which gives any purpose any of these kinds. The relay doesn't start if a purpose or a kind is unknown.

| Kind | What's hidden |
|-|-|
| `phone` | A number of 10 to 15 digits that begins with `0` or directly follows `+`. The `+` goes with it, and so does an opening bracket that closes inside it |
| `card` | A number of 13 to 19 digits that passes the Luhn check |
| `iban` | Two letters, two digits and 11 to 30 more of either, in any case, that pass the mod 97 check. It's solid or spaced in fours, and no letter or digit touches it |
| `email` | Letters, digits and `._+-'`, then `@`, then two or more parts joined by dots. Parts have letters, digits and hyphens, and the last begins with a letter. The address starts and ends with a letter or digit |

A number is one or more whole runs of digits, with up to three spaces, line breaks, dashes, dots or round brackets between each two. Every stretch that fits a kind is hidden, even through a link's escapes or where a cut goes through it. A detail's stand-in is labelled with its kind, as `[card-4-REQ:TAG]` is, and is restored as it was written. Details that overlap make one stand-in, which is labelled `hidden` if none covers it all.

Details and parts of addresses are looked for in free text, and in fields that are cut to more than four characters. Kept fields, bands and shorter cuts aren't searched for them, so a firm still gets an order number, a town or a postcode's start.

**A shape is only a guess.** A mistyped card or IBAN gets through, and so does a phone number without its `0` or `+`, or one written as `+(44) 7700 900123`, or a card written as `4111+1111+1111+1111`. An order number or a dotted date may be hidden by mistake, as `0123456789` and `09.01.2027 14.30` are.

### The shop's own phrases
A helpline or a branch's name is public, and a worker may need it. Beside `"purposes"`, the policy may have `"readable": {"complaints": ["0345 600 1234", "help@shop.example"]}`, which gives any purpose a list of phrases. A worker reads each mention of one as the customer wrote it. A list may be empty. The relay doesn't start if a purpose is unknown, or a phrase has no letter or digit.

- A mention has just the phrase's characters, with A to Z in either case, and no letter or digit touching it. So `03456001234` and `help%40shop.example` are still hidden, unless they're listed too.
- Mentions may overlap. They're found in the whole field, and one that a cut goes through shows its part before the cut.
- Nothing outside a mention is uncovered, so `0345 600 1234 56` gives the helpline and then a stand-in.

**A phrase never uncovers a replaced value.** A customer's id, a replaced value, a word of a name and a pasted tag are hidden in a mention as they are in a kept field. So in a request about Ann Lee, the branch `Lee Green` loses its first word, and a worker that knows the branch can guess it.

**List whole phrases.** A mention is readable even inside a longer detail, a part of an address, or a coarsened or removed value. So `1111` would show those groups of a customer's card.

## The protocol
Each message is one line of JSON, and a caller's can be up to 64 KiB. Every field's value is a string. Each command gets its reply before the next is read.

| Who | Sends | Gets |
|-|-|-|
| Anyone, first | `{"type":"hello","token":…}` | `{"type":"welcome"}` |
| A client | `{"type":"ask","firm":…,"purpose":…,"records":[{"customer":…,"fields":{…}},…]}` | `{"type":"answer","job":…,"fields":{…}}`, once a worker has answered |
| A worker | `{"type":"next"}` | `{"type":"job","job":…,"records":[…]}`, or `{"type":"no_job"}` after 30 s |
| A worker | `{"type":"answer","job":…,"fields":{…}}` | `{"type":"accepted"}` |
| An officer | `{"type":"list","customer":…}` | A `{"type":"disclosure","at":…,"firm":…,"purpose":…,"worker":…,"job":…,"received":{…}}` for each record that was handed out, oldest first, and then `{"type":"end","count":…}` |

Stand-ins are restored in the names of an answer's fields, as in their values.

Any command may get `{"type":"error","code":…}` instead, and `RefusalCode` in [src/wire.stet](src/wire.stet) explains each code. The connection ends after `bad_message`, `too_long` and `bad_token`.

## What's proved
- **No replaced value gets through.** Wherever a field that's passed on has a replaced value or a customer's id from any record of the request, exactly as it was given, a stand-in takes the place of all of it, even if the field is cut partway through it or it's in a mention of a phrase. There are two exceptions: a blank value isn't hidden, and a field that's exactly a replaced value still gives its first characters if the policy asks for four or fewer. So a cut never shows more than four characters of a replaced value that's written as it was given. A stand-in is made only from a label that the policy or the relay gives, a number and tags. Finding other spellings, escaped values, a name's words and parts of an address, and hiding coarsened and removed values in free text, are only tested.
- **No part of a detail that's found gets through, outside the shop's phrases.** In free text, and in a field that's cut to more than four characters, a stand-in takes the place of every byte of each detail that the search finds for the purpose's kinds, even if the cut goes through it. The one exception is a byte that's found to be in a mention of one of the purpose's own phrases, and with no phrases there's none. That the searches find every detail that fits a kind and every mention, and nothing else, is only tested, against slow models. So are which label a stand-in gets, that a mention is readable, that a phrase uncovers nothing else outside its mentions, and that listing a kind or using `"replace_address"` never uncovers what was hidden.
- **A worker gets just the fields that its purpose allows, in no more detail.** One that's removed, ignored or not listed is absent, and a replaced one is just its stand-in. The rest are the record's own text, its first characters or its band, with stand-ins in place of what's hidden. A band is sent whole or hidden whole. Masking refuses only a repeated customer, a missing field that's replaced, or a band's value that isn't a whole number.
- **What's hidden makes no difference to a worker.** Take two requests for the same customers that differ only in replaced, removed or ignored values, or in detail that coarsening drops. If one can be masked, the other isn't refused. If the search finds nothing to hide in the texts of either, a worker gets the same records for both. It's only tested that the search finds nothing where no value recurs, that the stand-ins are the same where one does, that an ignored value makes no difference even where it recurs, and that a worker's other replies stay the same. How long a reply takes isn't checked at all.
- **No two firms share a stand-in.** Every stand-in that's made for a record has the tag that's saved for that firm, purpose and customer. No tag has two owners or ever changes hands, and stand-ins with different tags are different. Hiding another firm's stand-in that was pasted into a request is only tested.
- **Only a request's own stand-ins are restored.** A client gets the answer that the board holds for its own job. In each field's name and value, each stand-in that was noted for that request gives way to its original, and every other byte is copied, however they're mixed with other stand-ins. Restoring refuses an answer just when it comes to over 4 MiB, or two of its names come out the same. Which error the client then gets is only tested. A numbered stand-in means nothing to a request with another tag. A request's tag is drawn at random and isn't checked against earlier ones, so two match once in 20^16 times. That every stand-in that's sent is noted, with the text that it hid, is only tested.
- **The officers' list comes first, and has what was sent.** A job is sent only after the change that lists it has been saved. That change adds each of the job's records, exactly as it's sent, to its own customer's list with the firm, purpose, worker and job, and adds nothing that isn't one of them. No entry is ever changed or removed, a customer's entries are numbered without gaps, and each batch that's read has the next ones in order. Sending all the batches to the officer is only tested.
- **Each caller keeps to its role.** A connection is served only in the role that the policy gives its token's owner. Only clients post jobs, only officers read the list, and a worker only takes jobs that were posted for its own firm and purpose. That it can answer only the job that it holds is only tested.

The proofs stop at the messages' values: reading and writing JSON, loading the policy and checking a token are only tested. They take the store's library on trust, and say nothing of a request that panics.

One more rule is checked each time that a job is listed, and the job isn't sent if it's broken: every stand-in in each record, in its fields too, has the tag of that customer at the receiving firm and purpose.

The rest is only tested. That includes a good request getting its answer, timeouts, races, crashes and a full disk.

## The code
- **masking.stet** applies a purpose to a request. It uses **scrubbing.stet** for texts, which has **links.stet** undo escapes, **words.stet** find other spellings, **shapes.stet** find details by their shape and **pieces.stet** cut out exact values. **phrases.stet** finds the mentions that stay readable. **naming.stet** says which stand-ins a record may have, and **stand_ins.stet** restores an answer. **src/proofs/** has the proofs about hidden values and cut fields, and the lemmas for restoring.
- **talk.stet** signs a connection in, and **clients.stet**, **workers.stet** and **officers.stet** serve the roles. Clients and workers meet in **board.stet**, which holds only masked jobs.
- **state.stet** saves the tags and the officers' list. They hold customers' ids and what workers saw, and no other details.
