# Reviews

## 2027-01-09, at 2be6f96

### Bugs
**1. A Korean name's syllables reach a worker if the record has the name in decomposed form (NFD).**
- Input: `name` is `replace_words` and `message` is `free_text`. The name is 김민수, sent as `"\u1100\u1175\u11b7\u1106\u1175\u11ab\u1109\u116e"`. That's the same text to Unicode, looks the same, and is how a name copied from a Mac's file name may arrive. The message is `민수입니다. 김 고객` ("This is Min-su. Customer Kim"), typed as usual.
- Right answer: `‹stand-in›입니다. ‹stand-in› 고객`, which is what the worker gets when the name is sent composed. NOTES.md says that each Korean syllable of a name is hidden wherever it is, and its rule 1 covers a name's words.
- What it did: the worker got `민수입니다. 김 고객`, with both the given name and the surname. A kept field of `민수` got through too. Only the whole name is hidden.
- If the message is decomposed too, single letters are hidden inside unrelated syllables. `안녕하세요 배송이 늦어요` has no syllable of the name, and should arrive unchanged. It arrived with four stand-ins, as `아‹name›녕하‹name›ᅦ요 배‹name›ᅩᆼᄋ‹name› 늦어요`, from which a worker can work out letters of the name.

I found no other bug.

### Gaps for the owner to decide
I saw each of these. README.md or NOTES.md allows them, but they could hurt a customer. The worst are first.
1. **A short word of a name gets through when it's joined to another.** For Ann Marie Smith, `AnnSmith` and `smithj` are sent. So are `LeeAnn` for Ann Lee, `luisnunez` for Ana Núñez (the six bytes are counted without accents), and `Hello\nAnn` with a written-out backslash. A word of one letter is never hidden, even if it's the given name, as in Nguyễn Như Ý or the Thai ปู.
2. **A cut or kept field shows removed and coarsened values.** With the postcode cut to 3, the age in a band and the date of birth removed, the subject `SW1A 1AA, aged 34, 1990-04-12` (cut to 30) is sent whole. A kept field also shows a card number.
3. **A replaced value gets through when it's put another way.** With the phone `07700 900123` replaced, `7700 900123` is sent in free text, and `+44 7700 900123` in a kept field. So are `ann%2540example.com`, `ann&#64;example.com` and its base64, unless a word of the name is in them.
4. **Some usual ways of writing a detail aren't found:** `07700/900123`, `+ 44 7700 900123`, a phone number with a zero-width space, `GB82-WEST-1234-5698-7654-32`, `GB82 WEST 123456 98765432`, a card with one wrong digit, and a card that's wrapped in quoted mail (`4242 4242`, then `> 4242 4242` on the next line). The two limits on `+` are settled already.
5. **A phrase can show part of a customer's own detail.** With a branch `Acacia Avenue` listed and the address `12 Acacia Avenue, Leeds`, "I live at 12 Acacia Avenue" arrives as `I live at ‹hidden›Acacia Avenue`. The phrase `1111` shows twelve digits of `4111 1111 1111 1111`.
6. **A band or a short cut can show most of a replaced value.** If a field in bands of 10 repeats the id `88123457`, the worker gets `88123450..88123459`. README.md's proved rule left that exception out. A cut to 3 of a field that's just the name Jenna gives `Jen`.
7. **A worker can guess a hidden value from what's around it.** An id of `7` gives `My iPhone ‹customer› broke`, and for Ann Lee the branch `Lee Green` gives `‹name› Green`.
8. **One firm's stand-in can reach another** if it's pasted with its tag broken twice, as in `kxtrb wmqzd hpvcns`.
9. **Someone who isn't in the request is named to the worker,** as in "My neighbour Bob Stone".

### What I tried
All of it was against `stet build`'s program, over sockets.
- **Text:** about 40 names in a dozen scripts, with other cases, accents, apostrophes and escapes; details written in many ways; and phrases next to or inside details, addresses and cuts. In 120,000 random texts, a purpose with phrases differed from one without only inside mentions (by a model of my own), and every text was restored exactly.
- **Callers:** strangers, each role using another's commands, bad and overlong lines, repeated keys, ids with NULs, pipelined commands, callers that leave, late answers, and an answer after five minutes. Bad policies and a repeated token stop the relay from starting.
- **Races and restarts:** 30 clients and 8 workers made 35,000 jobs, through two kills and a shutdown. Every job that a worker got was on the list as it was sent, no answer went astray, and no tag changed or was shared.
- **Data:** a second relay on the same folder is refused. With each file cut short, emptied or with a bit flipped, the relay either refused to start or had the whole list.
- **Size:** the slowest 64 KiB request that I could make took 1.1 s with a hundred phrases. Forty records of 3.4 MB each were listed in full.
- I didn't try a full disk.
