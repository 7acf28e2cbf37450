# Stand-ins for outside workers

A relay between a retailer and the outside firms that work for it. The retailer's *clients* send requests about customers. The relay keeps, coarsens, removes or replaces each field, as the firm's purpose says, and hands the result to one of that firm's *workers*. It restores the stand-ins in the worker's answer, and *officers* can list what each firm received about any customer.

## Running it
    stet build
    export TOKENS=shop:shop-secret-0123456789,sortly_1:sortly-secret-0123456789,olga:olga-secret-0123456789
    tmp/main --listen 127.0.0.1:9000 --policy policy.example.json

`TOKENS` has a `name:token` pair for each caller. Use 16 random bytes for a real token. `--data DIR` is where the relay saves its records (`data` by default), and `--timeout 60s` is how long a request waits for its answer. The policy and the tokens are read at startup. The relay speaks plain TCP, so put a TLS tunnel in front of it for callers on other machines.

This plays all three roles, in bash:

    exec 3<>/dev/tcp/127.0.0.1/9000 4<>/dev/tcp/127.0.0.1/9000 5<>/dev/tcp/127.0.0.1/9000
    hear() { read -r line <&"$1"; echo "$line"; }
    echo '{"type":"hello","token":"shop-secret-0123456789"}' >&3; hear 3
    echo '{"type":"hello","token":"sortly-secret-0123456789"}' >&4; hear 4
    echo '{"type":"hello","token":"olga-secret-0123456789"}' >&5; hear 5

    echo '{"type":"ask","firm":"sortly","purpose":"complaints","records":[{"customer":"C-1001","fields":{"name":"Ann Lee","email":"ann@example.com","age":"34","phone":"07700 900123","message":"Ann Lee here. It broke! Ring 07700-900-123, ask for ANN."}}]}' >&3
    echo '{"type":"next"}' >&4; hear 4
    job=$(cut -d'"' -f8 <<< "$line"); name=$(cut -d'"' -f20 <<< "$line")
    echo '{"type":"answer","job":"'$job'","fields":{"reply":"Sorry, '$name'"}}' >&4; hear 4
    hear 3
    echo '{"type":"list","customer":"C-1001"}' >&5; hear 5; hear 5

The client's answer says `Sorry, Ann Lee`. The worker saw this, where TAG is 16 random letters for the customer, and REQ is 16 more for this request:

    {"customer":"[customer:TAG]","fields":{"name":"[name:TAG]","email":"[email:TAG]","age":"30..39",
     "message":"[name:TAG] here. It broke! Ring [hidden-3-REQ:TAG], ask for [name-4-REQ:TAG]."}}

## The policy
[policy.example.json](policy.example.json) gives each caller a role, and each worker one firm and one purpose. A purpose gives each field a treatment:

| Treatment | What the worker gets |
|-|-|
| `"keep"` | The value, with stand-ins for any replaced values in it |
| `"free_text"` | The same, with stand-ins for any coarsened or removed values too |
| `{"coarsen": {"first": 3}}` | Its first 3 characters |
| `{"coarsen": {"band": 10}}` | The band that a whole number is in, such as `30..39` |
| `"remove"`, or not listed | Nothing |
| `"replace"` | A stand-in. The customer's id is always replaced |
| `"replace_words"` | A stand-in, and each word of the value is hidden wherever it recurs too. Use it for names |

A value is found in a text whatever its case, accents, spaces and punctuation. It isn't found if it's misspelled, encoded or put another way, as `+44 7700` is for `07700`. NOTES.md has the finer rules.

## The protocol
Each message is one line of JSON, and a caller's can be up to 64 KiB. Every field's value is a string. Each command gets its reply before the next is read.

| Who | Sends | Gets |
|-|-|-|
| Anyone, first | `{"type":"hello","token":…}` | `{"type":"welcome"}` |
| A client | `{"type":"ask","firm":…,"purpose":…,"records":[{"customer":…,"fields":{…}},…]}` | `{"type":"answer","job":…,"fields":{…}}`, once a worker has answered |
| A worker | `{"type":"next"}` | `{"type":"job","job":…,"records":[…]}`, or `{"type":"no_job"}` after 30 s |
| A worker | `{"type":"answer","job":…,"fields":{…}}` | `{"type":"accepted"}` |
| An officer | `{"type":"list","customer":…}` | A `{"type":"disclosure","at":…,"firm":…,"purpose":…,"worker":…,"job":…,"received":{…}}` for each record that was handed out, oldest first, and then `{"type":"end","count":…}` |

Any command may get `{"type":"error","code":…}` instead, and `RefusalCode` in [src/wire.stet](src/wire.stet) explains each code. The connection ends after `bad_message`, `too_long` and `bad_token`.

## What's proved
- **No replaced value gets through.** In a masked request, the text between a field's stand-ins never contains a replaced value or a customer's id from any of its records, exactly as it was given, unless that's blank. Finding other spellings, hiding coarsened and removed values, making the stand-ins and joining the parts into the line that's sent are only tested.
- **A worker gets just the fields that its purpose allows.** One that's removed or isn't listed is absent, a replaced one is a single stand-in, and the rest are there. A band contains its number and is as wide as the policy says. That a coarsened field is sent in its coarse form is only tested.
- **No two firms share a stand-in's tag.** The tag that's looked up for a firm, a purpose and a customer belongs to just those three, and no saved tag ever changes hands.
- **Only a request's own stand-ins are restored.** Given one request's stand-ins, a text that has none of them comes back unchanged, and each step of restoring puts one of their originals in place of its stand-in or changes nothing. That each answer is restored with the right request's stand-ins, and that none is missed, are only tested.
- **The officers' list comes first.** A worker's job is sent only after the change that lists it has been saved, and no entry is ever changed or removed. What the entries say, and reading them back, are only tested.
- **The next job for a firm and a purpose is one that was posted for them.**

The proofs about saved data take the store's library on trust.

One more rule is checked each time that a job is listed, and the job isn't sent if it's broken: every stand-in in each record, in its fields too, has the tag of that customer at the receiving firm and purpose.

The rest is only tested. That includes signing in and roles, hiding another firm's stand-in that was pasted into a request, timeouts, races, crashes and a full disk.

## The code
- **masking.stet** applies a purpose to a request. It uses **scrubbing.stet** for texts, which has **words.stet** find other spellings and **pieces.stet** cut out exact values. **stand_ins.stet** restores an answer.
- **talk.stet** signs a connection in, and **clients.stet**, **workers.stet** and **officers.stet** serve the roles. Clients and workers meet in **board.stet**, which holds only masked jobs.
- **state.stet** saves the tags and the officers' list. They hold customers' ids and what workers saw, and no other details.
