# framecheck

Checks a bicycle's frame number against a hidden registry of stolen ones, allowing for characters
that were misread through grime or paint. A volunteer learns how strong the match is, which case to
call about and what the stolen bicycle looks like, but never the registered number.

Build it with `stet build -o tmp/framecheck`, and put that file on your PATH.

    $ framecheck registry add "WTU 108-552C" --case MET-41
    started a new registry in data/registry.json
    registered
    $ framecheck check wtu1o8552c
    strong
    case: MET-41
    $ framecheck check WTU108553C
    weak
    $ framecheck check "WTU108?52C"
    strong
    case: MET-41
    part of the number was unreadable; tell the police contact
    $ framecheck registry add WTU108552C --case MET-41 --description "red Trek hybrid, bent rack"
    registered
    $ framecheck check wtu1o8552c
    strong
    case: MET-41
    bicycle: red Trek hybrid, bent rack
    $ framecheck registry retire WTU108552C --case MET-41
    retired
    $ framecheck check WTU108552C
    none

Quote a number that has spaces. The exit code is 0 for any answer, 1 for a change that's refused,
2 for a mistake in the command line, and 3 if the registry or the output can't be read or written.

The registry is registry.json, in the folder that FRAMECHECK_DATA names, or else in ./data. **It's
plain text, so whoever can read that file has the list.** A new one is private to its owner. Let
volunteers run only `framecheck check` as that owner, and don't hand them a copy.

## What to type
**Use plain letters and digits, and leave out other marks.** A number is plain if it has only A to
Z, 0 to 9 and `?`, apart from case, spaces and dashes. A dot, a slash, a wide `Ｗ` or a Cyrillic `В`
isn't. `add` refuses such a number and exits with 2, and so does `check` in place of weak or none.

**Give one number at a time, and nothing else.** `check` and `add` exit with 2 for more than 40
characters, not counting spaces and dashes. A shorter list, or a number with a label such as `SN`,
is still read as one number, so a stolen bicycle may then come out as weak or none.

**An older registry may hold a number that isn't plain.** It still matches if it's typed with its
marks, but without them it comes out as weak or none. So look through registry.json for such
numbers, and re-register each. Add it plainly, giving its description again, and then retire it as
it was saved:

    $ framecheck registry add WTU108552C --case MET-41 --description "red Trek hybrid"
    $ framecheck registry retire "S/N WTU108552C" --case MET-41

If a list was saved as one number, add each of its bicycles, and then retire the list. A saved
number of more than 40 characters can be retired, but not matched.

## Strengths
Case, spaces and dashes are ignored, and an invisible character counts as a space. A likely
misreading costs 1, and so does a `?` in place of a character. Any other wrong character costs 4,
and so does a missing or an extra one, even a `?`. The nearest entry decides.

| Distance | Strength | Case reference |
|-|-|-|
| 0 | exact | given |
| 1 to 3 | strong | given |
| 4 to 8 | weak | not given, so clean the number and read it again |
| 9 or more | none | not given |

The likely misreadings, in either direction, are 0/O, 0/D, 0/Q, 0/8, 1/I, 1/L, 1/7, 2/Z, 3/8, 4/A,
5/S, 5/6, 6/G, 6/8, 7/T, 8/B, C/G, E/F, I/L, M/N, O/D, O/Q, P/R and U/V.

## Characters that can't be read
Type a plain `?` for each character that paint, rust or a weld hides. **Put such a number in
quotes,** because a shell expands `?` to match the names of files.

**A match with a `?` is less certain,** since it can fit an innocent bicycle from the same batch as
a stolen one. So if you typed a `?`, a strong or exact answer ends with the warning shown above.

A number may have two `?` at most, and with any it needs six other characters or more, not counting
spaces and dashes. Otherwise `check` exits with 2. Clean the number and read it again.

`add` refuses a number with a `?`. One that's already in the registry stays there, and its `?` costs
1 against any other character, and nothing against a typed `?`. It doesn't bring on the warning. To
retire it, type it as it was saved, since for `retire` a `?` is an ordinary character.

## Descriptions
A strong match can be an innocent bicycle from the same batch, so tell the police contact if the one
that you're holding doesn't fit its `bicycle:` line. Under each case, `check` describes that case's
nearest entries, oldest first and each text once. A withheld case's aren't described.

`--description` is optional, and takes one line of printable text. To replace a description, add the
entry again with a new one. Without the option it stays, and retiring the entry erases it.

**Keep frame numbers out of a description.** `check` leaves out one that gives a number away, and
ends that case's lines with `a description is withheld; ask a coordinator`. Your bicycle may be the
one that isn't described. The rules are those for a case reference, below, and the same disguises
get through. Every number in its case counts as its own, so "2019 Trek" is left out if one of them
has 2019 in it.

`add` saves such a description, and warns on standard error that you should reword it. A number
that's added later can get a description withheld too, and then only `check` says so.

## One spelling for each case
`add` exits with 1 if the bicycle is already under a reference that differs only in case, spaces and
dashes, such as MET-41 for `met 41`. `check` shows the saved spelling. To change it, retire the
entry and add it again. References are otherwise compared exactly, so if an older registry has a
bicycle under two spellings, retire it from both.

## Case references that give a number away
Anyone who runs `check` may see a case reference. Every entry in the case is its own. It gives a
number away if it holds:
- four characters in a row of its own entry's number, or all of a shorter one
- all of its own entry's number, of six characters or more, with each character as it is or as a
  likely misreading, such as `5N55O1` for SN5501. Misreadings don't chain: D stands for 0, not 8.
- eight characters in a row of another entry's number, or all of one that has six or seven

They're compared without case, spaces and dashes, and then by letters and digits alone. Here a `?`
is a mark, and no look-alike of anything. `add` refuses whichever entry comes second. If such a
reference is in the file all the same, `check` gives the strength and says that a reference is
withheld.

**No rule catches every disguise,** so never make a reference out of a frame number. These still get
through:
- up to seven characters in a row of a longer number of another entry, and all of one that has five
  or fewer
- another entry's number in look-alikes
- its own number in look-alikes, if it has five characters or fewer, if a character is left out, or
  if one is swapped for something that isn't a listed misreading
- any number in short pieces with letters or digits between them, or spread over several references
- any number backwards, in words, in a code, in wide forms or in another alphabet

**If a genuine police reference is refused by chance,** changing its punctuation won't help. Agree
on another name for the case with the police contact, such as `KENT-KESTREL`, and register the
bicycle under that. Keep the police's own reference where volunteers can't see it.

If the refusal says "replace it first", the reference to change is the older one that it names. Add
each of that case's bicycles under a new name, retire their old entries, and then repeat your `add`.
Replace a withheld reference in the same way. Where the old reference holds most of the bicycle's
own number, you may have to retire it first. Then add it again at once, since it matches nothing in
between.

## What's proved, and what isn't
Proved, of the distance:
- It's the cost of the cheapest edits, and is the same in both directions. A likely misreading costs
  less than an ordinary substitution, and a `?` costs 1 against any other character.
- Case, spaces and dashes never change it. It's zero just when two numbers differ in nothing else.

Proved, of a query:
- The strength depends only on the smallest distance, as in the table above, and a smaller distance
  is never weaker. It's exact just when the number is registered.
- A match is strong or exact just when the numbers differ by nothing but likely misreadings and `?`,
  in three places at most. Only then are cases named. They're those of all the nearest entries, each
  once and oldest first, unless they're withheld.
- If you type a registered number correctly but for one or two `?`, within the limits, the answer is
  strong, and names its case or says that one is withheld. That's if no saved number has a `?`.
- A query is refused as too unreadable just when it breaks the limits on `?`, and then the registry
  isn't read. The warning comes just when you typed a `?` and the answer is strong or exact.
- Under each named case are the descriptions of its nearest entries, each once and oldest first,
  unless they're left out. The case's lines end with one notice just when any is. No other
  description is shown.
- Descriptions never change the strength, the cases that are named, or whether one is withheld.
- A registry that's missing or can't be read never gives an answer, not even "none". That a damaged
  one gives no answer is only tested.
- A printable number within the limits on `?` is looked up if it has 1 to 40 characters. A longer
  one is refused as too long, and then the registry isn't read.
- A number that isn't plain is never told weak or none, and is refused as not plain only in their
  place.
- Once the file has been read, a query fails only in that way, or if the file is found damaged or
  the answer can't be printed.

Proved, of keeping numbers hidden:
- An answer is the strength, the cases, their descriptions, the notices of what's withheld and the
  warning. Nothing else about a registered or typed number affects what it prints.
- A case is withheld, or a description left out, just when it gives a number away by the rules
  above. So however it's punctuated, no reference or description that's shown has:
  - four letters or digits in a row of any number in its case, or eight of any other
  - all of any number that has six or more letters or digits
  - all of a number in its case in likely misreadings, if that has six or more letters or digits

**That doesn't keep every part of a number hidden.** The disguises listed above get through. A
description can show up to seven characters in a row of a number in another case, and what's shown
may include the character under a `?`. Someone with many tries can also work out numbers from the
answers, and the proofs say nothing about how long a query takes.

Proved, of changes to the list of entries:
- `add` refuses a number as not whole just when it has a `?`, and adds none that's too long or
  isn't plain.
- A new entry with a valid number, reference and description is refused just when its number is
  already under another spelling of its reference, its reference gives a number away, or another
  entry's reference gives its number away. Otherwise it goes last.
- An entry that's added again keeps its place. Only its description changes, and only if one is
  given.
- Retiring is refused just when the entry isn't there.
- A refusal changes nothing, and no change touches any other entry.
- What's saved loads as the same entries, with the same descriptions and in the same order.

**That `add` and `retire` make the change that you typed, and save it, is only tested.** The tests
include crashes and simultaneous commands.

Enforced by the compiler: registered numbers are sealed, and only the storage can turn one back into
text, which a query never does. Only src/main.stet can print or log. The query code can't import the
storage, and `check` changes no file.

Also only tested:
- which pairs are likely misreadings, and that only the plain `?` stands for an unreadable character
- which characters outside ASCII are spaces, dashes or cases of one letter, and that tidying a
  number's case, spaces and dashes a second time changes nothing. The proof about saving relies on
  that. Both are tested on every character.
- that `add` accepts a plain number, and that `check` and `add` refuse control codes and broken text
- that `add` trims a description, refuses one that's blank or isn't one printable line, and warns of
  one that's withheld
- splitting the command line, the exit codes, and that the error messages repeat no number
- that a damaged file isn't overwritten
- a registry of 100,000 entries, and as many again that tie for nearest. With a million, a command
  took about two seconds and 300 MB, and a query up to five seconds if the numbers were 17 random
  characters. Where half of them or more tied, a query took up to about 7 seconds, and up to 1.1 GB
  if every tied reference held a long number. A description for each entry added about half a second
  and up to 200 MB, and a query took about 8 seconds and 1 GB where all million tied with different
  ones.
