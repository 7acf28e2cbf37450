# Stand-ins for outside workers

This is a relay between a retailer and the outside firms that work for it, such as one that sorts complaints. It lets those firms do their work while they learn as little as possible about the customers.

The retailer's *clients* send requests about customers. The relay keeps, coarsens, removes or replaces each field, as the firm's *purpose* says, and hands the result to one of that firm's *workers*. A replaced value, such as a name, becomes a *stand-in*, even where it recurs in a message. The relay restores the stand-ins in the worker's answer, and the retailer's privacy *officers* can list what each firm received about any customer.

## Trying it
You need two terminals. In the first, build and start the relay from the project's folder. It prints `listening on 127.0.0.1:9000`, and keeps that terminal until you stop it with Ctrl-C.

    stet build
    export TOKENS=shop:shop-secret-0123456789,sortly_1:sortly-secret-0123456789,olga:olga-secret-0123456789
    tmp/main --listen 127.0.0.1:9000 --policy policy.example.json

In the second, paste this into bash. It signs in as a client, a worker and an officer, and relays one complaint.

    exec 3<>/dev/tcp/127.0.0.1/9000 4<>/dev/tcp/127.0.0.1/9000 5<>/dev/tcp/127.0.0.1/9000
    hear() { read -r line <&"$1"; echo "$line"; }
    echo '{"type":"hello","token":"shop-secret-0123456789"}' >&3; hear 3
    echo '{"type":"hello","token":"sortly-secret-0123456789"}' >&4; hear 4
    echo '{"type":"hello","token":"olga-secret-0123456789"}' >&5; hear 5

    echo '{"type":"ask","firm":"sortly","purpose":"complaints","records":[{"customer":"C-1001","fields":{"name":"Ann Lee","email":"ann@example.com","age":"34","phone":"07700 900123","message":"Ann Lee here. It broke! Ring 07700-900-123, ask for ANN."}}]}' >&3
    echo '{"type":"next"}' >&4; hear 4
    job=$(cut -d'"' -f8 <<< "$line"); name=$(cut -d'"' -f20 <<< "$line")
    echo '{"type":"answer","job":"'$job'","fields":{"reply":"Sorry, '$name'"}}' >&4; hear 4
    hear 3
    echo '{"type":"list","customer":"C-1001"}' >&5; hear 5; hear 5

The worker sees the record below, where TAG is 16 random letters for the customer, and REQ is 16 more for this request. It answers with the name's stand-in, and the client gets `Sorry, Ann Lee`. The officer's list then shows the same record.

    {"customer":"[customer:TAG]","fields":{"name":"[name:TAG]","email":"[email:TAG]","age":"30..39",
     "message":"[name:TAG] here. It broke! Ring [phone-3-REQ:TAG], ask for [name-4-REQ:TAG]."}}

## Running it
The relay reads these settings, and the policy, when it starts.

| Setting | What it gives |
|-|-|
| `--listen HOST:PORT` | The address that all callers connect to |
| `--policy FILE` | The officers' policy, which is described below |
| `--data DIR` | The folder for the customers' tags and the officers' list, which is `data` by default |
| `--timeout 60s` | How long a request waits for its answer, which is 60 seconds by default |
| `TOKENS` | A `name:token` pair for each caller, with commas between them. Use 16 random bytes for a real token |
| `DATA_THERE=1` | That the data folder has to hold the relay's records already |

**Set `DATA_THERE=1` after the first start.** Without it, a relay whose data folder is missing makes a new one, with only a warning in its log. The officers then get an empty list for customers whose records were sent. With it, the relay refuses to start if its data is missing.

The relay speaks plain TCP, so put a TLS tunnel in front of it for callers on other machines. Don't move or replace the data folder while it's running, or it will refuse jobs.

| Exit code | Why the relay ended |
|-|-|
| 0 | It was stopped by Ctrl-C or SIGTERM |
| 1 | It failed in some other way than those below, as when its port is in use |
| 2 | A setting or the policy is wrong, or `DATA_THERE=1` is set and the data isn't there |
| 3 | Another relay is using the data folder |
| 4 | The data is damaged |
| 101, 102 or 143 | It panicked outside a request, ran out of memory, or was stopped during a write, in that order |

## The protocol
Each message is one line of JSON, and a caller's can be up to 64 KiB. Every field's value is a string. Each command gets its reply before the next is read.

| Who | Sends | Gets |
|-|-|-|
| Anyone, first | `{"type":"hello","token":…}` | `{"type":"welcome"}` |
| A client | `{"type":"ask","firm":…,"purpose":…,"records":[{"customer":…,"fields":{…}},…]}` | `{"type":"answer","job":…,"fields":{…}}`, once a worker has answered |
| A worker | `{"type":"next"}` | `{"type":"job","job":…,"records":[…]}`, or `{"type":"no_job"}` after 30 s |
| A worker | `{"type":"answer","job":…,"fields":{…}}` | `{"type":"accepted"}` |
| An officer | `{"type":"list","customer":…}` | A `{"type":"disclosure","at":…,"firm":…,"purpose":…,"worker":…,"job":…,"received":{…}}` for each record that was handed out, oldest first, and then `{"type":"end","count":…}` |

Stand-ins are restored in the names of an answer's fields, as in their values.

Any command may get `{"type":"error","code":…}` instead, and `RefusalCode` in [src/wire.stet](src/wire.stet) explains each code. The connection ends after `bad_message`, `too_long` and `bad_token`.

## The policy
[policy.example.json](policy.example.json) gives each caller a role, and each worker one firm and one purpose. A purpose gives each field a treatment:

| Treatment | What the worker gets |
|-|-|
| `"keep"` | The value, with stand-ins for any replaced values in it |
| `"free_text"` | The same, with stand-ins for any coarsened or removed values, parts of addresses and detected details too |
| `{"coarsen": {"first": 3}}` | Its first 3 characters, with stand-ins as for `"keep"`. A cut of over 4 characters is searched as `"free_text"` is, but not for that field's own value in any record |
| `{"coarsen": {"band": 10}}` | The band that a whole number is in, such as `30..39` |
| `"remove"`, or not listed | Nothing |
| `"ignore"` | Nothing, and the value isn't looked for in other fields. Use it for harmless ones, or `"gift":"no"` would hide every "no" in free text |
| `"replace"` | A stand-in. The customer's id is always replaced |
| `"replace_words"` | A stand-in, and each word of the value is hidden wherever it recurs too. Use it for names |
| `"replace_address"` | A stand-in, and each two neighbouring words of the value are hidden in free text and in cuts of over 4 characters too. So `12 Acacia Avenue, Leeds` hides "12 Acacia" and "Acacia Avenue", but one word alone stays readable |

**Use long ids, and leave an unknown value blank.** A replaced value is hidden however short it is, even inside longer words. So an id of `7` spoils "iPhone 7", a placeholder of `N/A` spoils "final" and "in a", and a worker that guesses the missing words learns the value.

### Details found by their shape
Customers also give details that aren't in their record. Beside `"purposes"`, the policy may have `"detect": {"complaints": ["phone", "card", "iban", "email"]}`, which gives any purpose any of these kinds. The relay doesn't start if a purpose or a kind is unknown.

| Kind | What's hidden |
|-|-|
| `phone` | A number of 10 to 15 digits that begins with `0` or directly follows `+`. The `+` goes with it, and so does an opening bracket that closes inside it |
| `card` | A number of 13 to 19 digits that passes the Luhn check |
| `iban` | Two letters, two digits and 11 to 30 more of either, in any case, that pass the mod 97 check. It's solid or spaced in fours, and no letter or digit touches it |
| `email` | Letters, digits and `._+-'`, then `@`, then two or more parts joined by dots. Parts have letters, digits and hyphens, and the last begins with a letter. The address starts and ends with a letter or digit |

A number is one or more whole runs of digits, with up to three spaces, line breaks, dashes, dots or round brackets between each two. Every stretch that fits a kind is hidden, even through a link's escapes or where a cut goes through it. A detail's stand-in is labelled with its kind, as `[card-4-REQ:TAG]` is, and is restored as it was written. Details that overlap make one stand-in, which is labelled `hidden` if none covers it all.

Details, parts of addresses and coarsened or removed values are looked for in free text, and in fields that are cut to more than four characters. Kept fields, bands and shorter cuts aren't searched for them, so a firm still gets an order number, a town or a postcode's start.

**A shape is only a guess.** A mistyped card or IBAN gets through, and so does a phone number without its `0` or `+`, or one written as `+(44) 7700 900123`, or a card written as `4111+1111+1111+1111`. So do `07700/900123`, a Japanese number with the long-vowel mark `ー` for its dashes, a card that's wrapped in quoted mail with `>` before its second half, and an IBAN that has dashes, is spaced in other groups than fours, or comes straight after a Chinese word. Of `r&d@example.com`, the `r&` is left. An order number or a dotted date may be hidden by mistake, as `0123456789` and `09.01.2027 14.30` are.

### The shop's own phrases
A helpline or a branch's name is public, and a worker may need it. Beside `"purposes"`, the policy may have `"readable": {"complaints": ["0345 600 1234", "help@shop.example"]}`, which gives any purpose a list of phrases. A worker reads each mention of one as the customer wrote it. A list may be empty. The relay doesn't start if a purpose is unknown, or a phrase has no letter or digit.

- A mention has just the phrase's characters, with A to Z in either case, and no letter or digit touching it. So `03456001234` and `help%40shop.example` are still hidden, unless they're listed too.
- Mentions may overlap. They're found in the whole field, and one that a cut goes through shows its part before the cut.
- Nothing outside a mention is uncovered, so `0345 600 1234 56` gives the helpline and then a stand-in.

**A phrase never uncovers a replaced value.** A customer's id, a replaced value, a word of a name and a pasted tag are hidden in a mention as they are in a kept field. So in a request about Ann Lee, the branch `Lee Green` loses its first word, and a worker that knows the branch can guess it.

**List whole phrases.** A mention is readable even inside a longer detail, a part of an address, or a coarsened or removed value. So `1111` would show those groups of a customer's card.

## What's found, and what gets through
A value is found in a text whatever its case, accents, spaces and punctuation, whether either is composed or decomposed (NFC or NFD), and where any of its characters are escaped as in a link, such as `%40` for `@`. The apostrophes `’`, `ʼ` (U+02BC), `ʻ` (U+02BB) and `ʹ` (U+02B9) all count as `'`, in the record and in the text. Other encodings aren't found, such as base64, HTML's `&#64;` or a second layer of escapes. Nor is a value that's misspelled or put another way, as `+44 7700` is for `07700`, unless it's found by its shape. NOTES.md has the finer rules.

### Names
A name's word of three letters or more is also hidden with just an `s` after it, or just the initial of another word of its field before it, as in "the Smiths" and "jsmith". If it's under six bytes long without its accents, and isn't the whole name, it gets through in a longer word such as "blacksmith", "Smithson" or "jsmiths", unless it's joined to another of the name's words.

Two words of one customer's name are hidden where they're joined, in either order, as in "johnsmith" and "LeeAnn". If they come to six bytes or more without their accents, any longer word that holds them is hidden too, such as "johnsmithuk". If not, they have to be the whole word, so for Bo Li, "libo" is hidden and "Libor" gets through. An initial doesn't count as a word, so "smithj" gets through too.

A word of one letter isn't hidden by itself, even if it's the given name, as `Ý` is in Nguyễn Như Ý, or the Thai `ปู`. Nor are initials, such as `AJ` for A.J. Smith. A name in katakana isn't found in hiragana, or the other way round.

Some names hide more than themselves. A Korean syllable also hides the longer ones that begin with it, so 최하나 hides the 학 of 학교, and a worker that guesses the word learns part of the name. Hindi's vowel signs count as accents, so राम hides रोम and रूम.

### Addresses
An address's words are divided at spaces, commas, `;`, `/` and `|`, and at their full-width forms. If a word has Chinese characters or kana, any five of its letters or digits in a row are hidden wherever two neighbouring words are. Four or fewer get through, so `北京市朝阳区建国路88号` hides `建国路88号`, but not the district `朝阳区` or the street `建国路`.

### Pasted stand-ins
A stand-in that's pasted into a request has its tag hidden, so that it can't reach another firm. Both parts are hidden if the tag is broken in one place, by anything but letters and digits, as in wrapped mail. It isn't found if it's broken in two places, or by a letter or a digit.

## Speed
The relay aims to mask any request within two seconds, with up to a hundred phrases. A contrived one can take a few seconds more, such as one with a name of thousands of words and thousands of cut fields.

## What's proved, and what's only tested
A rule that's proved holds for every input, and one that's tested has only been tried on some. The rules in the list below are proved, except where they say otherwise.

**Finding what to hide is mostly only tested.** The proofs find a replaced value or an id when it's written exactly as it was given. Every other search is only tested: for other spellings, escapes, a name's words, parts of an address, coarsened and removed values, pasted stand-ins, details and the shop's phrases.

- **No replaced value gets through as it was given.** A replaced value or an id from any of the request's records is hidden in every field that's sent, even in one of the shop's phrases or where a cut goes through it. There are three exceptions:
  - A blank value isn't hidden.
  - A field that's exactly a replaced value still gives its start, if the policy cuts it to four characters or fewer.
  - A number still gives its band, unless the band's own text has the value in it. So a field that repeats the id `88123457` may give `88123450..88123459`.
- **A detail that's found is hidden whole.** That holds in free text and in cuts of over four characters, even if the cut goes through the detail. The only part that may be left is what's found to be a mention of one of the purpose's phrases. It's only tested that a mention is readable, that a phrase uncovers nothing else, and that adding a kind or `"replace_address"` uncovers nothing.
- **A worker gets just the fields that its purpose allows.** A removed, ignored or unlisted field is absent, and a replaced one is just a stand-in. Any other is its own text, its first characters or its band, with stand-ins for what's hidden. A band is sent whole or hidden whole. This rule takes each field by itself. A kept field or a short cut may still repeat a removed or coarsened value, and hiding those in free text and longer cuts is only tested.
- **What's hidden makes no difference to a worker, if no text repeats it.** Take two requests for the same customers that differ only in replaced, removed or ignored values, or in what coarsening drops. If the searches find nothing to hide in either, a worker gets the same records for both. It's only tested that a repeated value's stand-in gives nothing away, that an ignored value isn't looked for, and that a worker's other replies stay the same. How long a reply takes isn't checked at all.
- **Masking refuses a request for just three reasons:** a customer is repeated, a field that's replaced is missing, or a band's value is neither blank nor a whole number.
- **No two firms share a stand-in.** A stand-in is made only of a label that the policy or the relay gives, tags and perhaps a number. It ends with the tag that's saved for that firm, purpose and customer, and a tag never has a second owner.
- **Only a request's own stand-ins are restored.** In the names and values of an answer's fields, each stand-in that the relay noted for that request gives way to its original, and nothing else changes. Restoring fails only if the answer comes to over 4 MiB, or two of its names come out the same. A numbered stand-in means nothing to another request, unless their random tags match, which happens once in 20^16 times. It's only tested that each stand-in is noted with the text that it hid.
- **A job is on the officers' list before it's sent.** Each of its records is saved on its own customer's list, exactly as it's sent, with the firm, purpose, worker and job. Nothing else is added with it, and no entry is ever changed or removed. That an officer who asks gets the whole of the right list is only tested.
- **Each caller keeps to its role,** which the policy gives to its token's owner. Only clients send requests, only officers read the list, and a worker takes only jobs for its own firm and purpose. A client gets only the answer that's held for its own job. It's only tested that this is what the job's own worker sent.

One more rule is checked each time that a job is listed, and the job isn't sent if it's broken: every stand-in in a record has that customer's tag for the receiving firm and purpose.

The proofs take the store's library on trust, and say nothing of a request that panics. The rest is only tested. That includes reading and writing JSON, loading the policy, checking a token, which error is sent, a good request getting its answer, timeouts, races, crashes and a full disk.

## The code
All of these files are in src/.

- **masking.stet** applies a purpose to a request, and has **scrubbing.stet** put stand-ins in each text. That uses **pieces.stet** to cut out exact values, **labelling.stet** to say what kind of detail a piece is, and **naming.stet** to make the stand-ins. **phrases.stet** finds the mentions that stay readable, and **stand_ins.stet** restores an answer.
- **searching.stet** holds a request's secrets, and finds them in a text. It uses **words.stet** for other spellings, **customer_names.stet** and **addresses.stet** for their parts, and **shapes.stet** for details. **links.stet** undoes escapes, and **readings.stet** maps what's found back to what was written.
- **talk.stet** signs a connection in, and **clients.stet**, **workers.stet** and **officers.stet** serve the roles. Clients and workers meet in **board.stet**, which holds only masked jobs.
- **state.stet** saves the tags and the officers' list. They hold customers' ids and what workers saw, and no other details.
- **proofs/** has the proofs about hidden values and cut fields, and the lemmas for restoring.

`stet prove` checks the proofs, and `stet test --scripts` runs the tests, including test/run.py, which tries the built relay on real sockets.
