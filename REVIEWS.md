# Reviews

## 2027-01-09, at 2be6f96

### Bugs
**1. A Korean name's syllables reach a worker if the record has the name in decomposed form (NFD).**
- Input: `name` is `replace_words` and `message` is `free_text`. The name is 김민수, sent as `"\u1100\u1175\u11b7\u1106\u1175\u11ab\u1109\u116e"`. That's the same text to Unicode, looks the same, and is how a name copied from a Mac's file name may arrive. The message is `민수입니다. 김 고객` ("This is Min-su. Customer Kim"), typed as usual.
- Right answer: `‹stand-in›입니다. ‹stand-in› 고객`, which is what the worker gets when the name is sent composed. NOTES.md says that each Korean syllable of a name is hidden wherever it is, and its rule 1 covers a name's words.
- What it did: the worker got `민수입니다. 김 고객`, with both the given name and the surname. A kept field of `민수` got through too. Only the whole name is hidden.
- If the message is decomposed too, single letters are hidden inside unrelated syllables. `안녕하세요 배송이 늦어요` has no syllable of the name, and should arrive unchanged. It arrived with four stand-ins, as `아‹name›녕하‹name›ᅦ요 배‹name›ᅩᆼᄋ‹name› 늦어요`, from which a worker can work out letters of the name.

I found no other bug.

### Gaps for the owner to decide
I saw each of these. README.md or NOTES.md allows them, but they could hurt a customer. The worst are first.
1. **A short word of a name gets through when it's joined to another.** For Ann Marie Smith, `AnnSmith` and `smithj` are sent. So are `LeeAnn` for Ann Lee, `luisnunez` for Ana Núñez (the six bytes are counted without accents), and `Hello\nAnn` with a written-out backslash. A word of one letter is never hidden, even if it's the given name, as in Nguyễn Như Ý or the Thai ปู.
2. **A cut or kept field shows removed and coarsened values.** With the postcode cut to 3, the age in a band and the date of birth removed, the subject `SW1A 1AA, aged 34, 1990-04-12` (cut to 30) is sent whole. A kept field also shows a card number.
3. **A replaced value gets through when it's put another way.** With the phone `07700 900123` replaced, `7700 900123` is sent in free text, and `+44 7700 900123` in a kept field. So are `ann%2540example.com`, `ann&#64;example.com` and its base64, unless a word of the name is in them.
4. **Some usual ways of writing a detail aren't found:** `07700/900123`, `+ 44 7700 900123`, a phone number with a zero-width space, `GB82-WEST-1234-5698-7654-32`, `GB82 WEST 123456 98765432`, a card with one wrong digit, and a card that's wrapped in quoted mail (`4242 4242`, then `> 4242 4242` on the next line). The two limits on `+` are settled already.
5. **A phrase can show part of a customer's own detail.** With a branch `Acacia Avenue` listed and the address `12 Acacia Avenue, Leeds`, "I live at 12 Acacia Avenue" arrives as `I live at ‹hidden›Acacia Avenue`. The phrase `1111` shows twelve digits of `4111 1111 1111 1111`.
6. **A band or a short cut can show most of a replaced value.** If a field in bands of 10 repeats the id `88123457`, the worker gets `88123450..88123459`. README.md's proved rule left that exception out. A cut to 3 of a field that's just the name Jenna gives `Jen`.
7. **A worker can guess a hidden value from what's around it.** An id of `7` gives `My iPhone ‹customer› broke`, and for Ann Lee the branch `Lee Green` gives `‹name› Green`.
8. **One firm's stand-in can reach another** if it's pasted with its tag broken twice, as in `kxtrb wmqzd hpvcns`.
9. **Someone who isn't in the request is named to the worker,** as in "My neighbour Bob Stone".

### What I tried
All of it was against `stet build`'s program, over sockets.
- **Text:** about 40 names in a dozen scripts, with other cases, accents, apostrophes and escapes; details written in many ways; and phrases next to or inside details, addresses and cuts. In 120,000 random texts, a purpose with phrases differed from one without only inside mentions (by a model of my own), and every text was restored exactly.
- **Callers:** strangers, each role using another's commands, bad and overlong lines, repeated keys, ids with NULs, pipelined commands, callers that leave, late answers, and an answer after five minutes. Bad policies and a repeated token stop the relay from starting.
- **Races and restarts:** 30 clients and 8 workers made 35,000 jobs, through two kills and a shutdown. Every job that a worker got was on the list as it was sent, no answer went astray, and no tag changed or was shared.
- **Data:** a second relay on the same folder is refused. With each file cut short, emptied or with a bit flipped, the relay either refused to start or had the whole list.
- **Size:** the slowest 64 KiB request that I could make took 1.1 s with a hundred phrases. Forty records of 3.4 MB each were listed in full.
- I didn't try a full disk.

## 2027-01-09, second review, at 90cf9c9
The code hasn't changed since the review above, so its bug and its gaps still stand.

### Bugs
**1. A word of a name reaches a worker when the apostrophe next to it is `ʼ` (U+02BC).**
- Input: `name` is `replace_words`, and `message` is `free_text`. `ʼ` looks just like `’`, and is the apostrophe of some keyboards, such as Ukrainian ones.
  - In the text: the name is `Anne Martin`, and the message is `Le colis dʼAnne` (`"Le colis d\u02bcAnne"`).
  - In the record: the name is `Sean OʼBrien` (`"Sean O\u02bcBrien"`), and the message is `Brien here`.
- Right answer: `Le colis dʼ‹name›` and `‹name› here`, as with `'` or `’`. README.md says that a value is found whatever its punctuation, and NOTES.md that a name's words are hidden in their punctuated parts, as "Brien" is for O'Brien. The relay does take `ʼ` for an apostrophe elsewhere: that record's `OʼBrien` hides `O'Brien`.
- What it did: both messages arrived unchanged. So did `Anneʼll ring`, a kept field of `dʼAnne`, and `Mrs Angelo` for `Maria DʼAngelo`. `ʻ` (U+02BB) and `ʹ` (U+02B9) in the record's name let `Brien` through too.

**2. A request within the limits can take over two seconds to mask.** This one is minor, since the request is contrived and its answer still came.
- Input: the purpose has `name` as `replace_words`, and twenty fields, `a` to `t`, that are each cut to their first 5. It detects all four kinds, and lists `ours` and `branch 0` to `branch 98`. The request has 104 records, `C0` to `C103`, in 65,324 bytes, and each of the twenty fields is `ours%21`. The first record's name is the first 8,000 three-letter words over `b` to `z` (`bbb bbc bbd …`), and the other names are blank.
- Right answer: the worker has the job within two seconds. TICKET.md says "With a hundred phrases, any request within the limits is still masked within two seconds."
- What it did: a release build took 3.3 to 3.6 s on an idle machine, and 1.8 s with no phrases. With a name of 5,300 words like `bbb-z`, it took 4.6 to 5.0 s, and 2.5 s with no phrases. Five fields of `ours%21 x`, cut to 8, took 1.9 to 3.0 s. The ticket's own purpose took 1.6 s at worst.

### More gaps for the owner to decide
I saw each of these, and the worst are first.
1. **Part of an address gets through unless spaces or commas divide it.** For `北京市朝阳区建国路88号`, the text `朝阳区建国路88号` is sent, with the district, street and number. Chinese and Japanese addresses are usually written like that, so `"replace_address"` does no more for them than `"replace"`. `Acacia Avenue` is sent for `12 Acacia Avenue;Leeds`, and `14 Acacia` for `Flat 2/14 Acacia Avenue`.
2. **A Korean name hides syllables that aren't in it,** even when all of the text is composed. For 최하나, `학교 할인 감사합니다` arrives as `‹hidden›교 ‹hidden›인 감사‹hidden›니다`. That spoils everyday words, and a worker who guesses them learns that the name has 하. In Hindi, राम hides रोम and रूम.
3. **Some usual ways of writing in Japanese and Chinese get past the searches:** the phone number `０９０ー１２３４ー５６７８`, with the long-vowel mark for a dash; an IBAN straight after a word, as in `账号GB82WEST12345698765432`; and `やまだ たろう` for the name `ヤマダ タロウ`.
4. **A relay whose data folder is missing starts afresh, with only a warning in its log.** Officers then get an empty list for a customer whose records were sent. The warning says to set `DATA_THERE=1`, which README.md doesn't mention.
5. **A customer's list leaves out what another record says of them.** If Ann's message in a request about Ann and Bob says that Bob Stone hit her car, the firm gets that with his name hidden, and it isn't on Bob's list.
6. **A client that has left can still have requests sent,** if it had sent far ahead. One that wrote four requests of 60 KB and closed had two handed to a worker two seconds later. With three, none was. NOTES.md says that closing withdraws a request, but TCP holds the close behind the unread input.
7. **Smaller leaks:** `AJ` is sent for A.J. Smith, `r&d@example.com` arrives as `r&‹email›`, and a cut shows how long a hidden value is, as `‹name› says the kettle is bro` does at 30.

### What I tried
I used `stet build`'s program over sockets, and a release build for bug 2's times.
- **A failing disk:** with writes failing under a file size limit, clients and workers got `unavailable`, nothing was sent, and the list could still be read. The relay recovered by itself, and after a kill the list was just what had been sent. I didn't fill a real disk.
- **The data folder:** when it was removed, moved or swapped for a copy while in use, the relay logged it and refused jobs, after one more job in the case of the move. A second relay through a link to it was refused.
- **Text:** 30,000 random texts, whole and cut, agreed with a model of README.md's four shapes that I wrote, and were restored exactly. Each of 144,762 Unicode characters went through a name, an address, free text and a cut, with no panic, and the free text came back exactly. I also tried about 60 names, addresses, details and numbers by hand.
- **Callers:** idle workers that leave, a client that half closes, 300 bad tokens before a good one, and a shutdown while an officer and a worker had stopped reading. 120 jobs of 3.4 MB at once took 6 s and 0.9 GB, and after a kill four officers at once each got all of them.
- **Settings:** timeouts from 0 to centuries, the widest cut and band, fields named `hidden` and `phone`, ids that differ only in case or spaces, and a change of policy across a restart. A stand-in from before the change wasn't restored in a request that lacked it.
